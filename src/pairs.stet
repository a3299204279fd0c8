// Finds a working path and a backup that share as few hazards as possible.
//
// Taking the best working path and then looking for a backup isn't enough, since that path may
// cross a hazard of every other one. When it does, we find a small set of its hazards that leave
// no backup between them. Any better pair has to avoid one of those on its working path, or else
// share it, and the search branches on which.
//
// A backup may miss a hazard that it was expected to share, and so not fit. The search then also
// branches on which of its links to do without.
//
// Many branches meet the same conflict, so only the first of them pays a try for it.
//
// Once no pair can be safer, the effort that's left goes into those that are as safe.
//
// branches.stet explains the words for hazards, and scout.stet finds the single paths.
import ./branches { Agenda, Branch }
import ./hazards
import ./network { Path }
import ./plan { Route }
import ./scout { Request, Scout }

// How many pairs of paths one search may try. The problem is NP-hard, so there has to be a limit.
pub type Effort = Int where it >= 1

// A branch that an earlier try has already settled costs no try, but there may be too many of those
// as well.
const recalls_per_try = 25

pub data Finding {
  route: Route,
  gave_up: Bool,  // whether the effort ran out, so that a pair that shares less may exist
}

// Returns none if there isn't even a working path. No effort goes into pairs that would share more
// than `most_shared`, so if the result is one of those, it may not be the best of them. Given a
// `fixed_working` path, it seeks only a backup. That path has to fit, and mustn't be booked.
pub fn find_route(
  edit scout: Scout,
  effort: Effort,
  most_shared: Int? = none,
  fixed_working: read Path? = none,
) -> Finding? {
  var search = try Search.start(edit scout, effort, most_shared, fixed_working)
  gave_up = not search.pursue(edit scout, :safety, [search.all_pairs])

  // Of the pairs that share only what's unavoidable, the best is the first to be found.
  shared = search.best.shared.size
  if not gave_up and shared > search.all_pairs.tolerated.size and search.is_wanted(shared) {
    var ties = replace(edit search.passed_over, [])
    if not search.all_pairs.has_one_working {
      _ = search.pursue(edit scout, :short_working, ties)
      working = scout.request.candidate(search.best.working)
      ties = [Branch { ..search.all_pairs, working, has_one_working: true }]
    }

    _ = search.pursue(edit scout, :cheap_backup, ties)
  }

  Finding { route: search.best, gave_up }
}

pub type Answer = yes | no | unsettled

// Whether some route that fits is safer than this one. It stops at the first that it finds.
pub fn has_safer_route(
  edit scout: Scout,
  effort: Effort,
  than: read Route?,
  fixed_working: read Path? = none,
) -> Answer {
  most_shared = than.map(route => route.shared.size - 1)
  var search = Search.start(edit scout, effort, most_shared, fixed_working) else return :no
  if search.is_wanted(search.best.shared.size) { return :yes }

  is_settled = search.pursue(edit scout, :any_wanted, [search.all_pairs])
  if search.is_wanted(search.best.shared.size) {
    :yes
  } else if is_settled {
    :no
  } else {
    :unsettled
  }
}

// What a search is after. `find_route` takes the last three in order, and never gives up one for a
// later one.
type Goal = any_wanted | safety | short_working | cheap_backup

// How far a search has come.
type Search {
  all_pairs: Branch,
  most_shared: Int?,
  tries_left: Int,
  recalls_left: i128,
  best: Route,
  unpaired: List<Branch> = [],     // these were tried, but haven't been given their best backup
  passed_over: List<Branch> = [],  // these may serve the next goal
}

fn Search.is_wanted(self, shared: Int) -> Bool {
  if @most_shared is some(most) { shared <= most } else { true }
}

// Whether the branch may have a pair that's nearer to the goal than the best so far.
fn Search.may_gain_from(self, branch: Branch, goal: Goal) -> Bool {
  (least, shared) = (branch.tolerated.size, @best.shared.size)
  @is_wanted(least) and match goal {
    :any_wanted => not @is_wanted(shared)
    :safety => least < shared
    :short_working => (least, branch.working.path.links.size) < (shared, @best.working.links.size)
    :cheap_backup => least <= shared
  }
}

fn Search.start(
  edit scout: Scout,
  effort: Effort,
  most_shared: Int?,
  fixed_working: read Path?,
) -> Search? {
  all_pairs = try branches.all_pairs(edit scout, fixed_working)
  first = all_pairs.working.path
  best = hazards.route_along(scout.request.network, first, first)
  Search {
    all_pairs,
    most_shared,
    tries_left: effort,
    recalls_left: i128(effort) * recalls_per_try,
    best,
  }
}

// Returns false if the effort ran out before these branches did.
fn Search.pursue(edit self, edit scout: Scout, goal: Goal, take start: List<Branch>) -> Bool {
  var agenda = Agenda(start)
  while agenda.next() is some(branch) {
    // The best pair so far matters when it's all that there will be, or when it can save effort for
    // the branches that bar links.
    if goal is :any_wanted | :safety and (@tries_left == 0 or agenda.has_barred) {
      @pair_up(edit scout)
    }

    if not @may_gain_from(branch, goal) {
      @passed_over.push(branch)
      continue
    }

    children = if @recalls_left > 0 and branch.known_conflict(scout) is some(conflict) {
      @recalls_left -= 1
      branch.split(edit scout, conflict)
    } else if @tries_left > 0 {
      @tries_left -= 1
      @explore(edit scout, branch)
    } else {
      return false
    }

    agenda.add(children)
  }

  true
}

// Returns smaller branches that hold all of this one's pairs that are better than the best so far.
fn Search.explore(edit self, edit scout: Scout, branch: Branch) -> List<Branch> {
  suspects = branch.suspects()

  // Finding the least bad backup is slow, and needless if the search gets to a good one.
  if not scout.has_backup(branch.needs(branch.met + suspects, :hopeful)) {
    @unpaired.push(branch)
    conflict = branch.find_conflict(edit scout, :hopeful)
    return branch.split(edit scout, conflict)
  }

  misfit = @pair(edit scout, branch) else return []

  // The hopeful backup avoided every suspect, but missed a hazard that it had no room for.
  var children = branch.bar_each_link(scout.request.network, misfit)

  // Those branches may never get a turn, so go on with the backups that have room for everything.
  if branch.barred.is_empty() and not scout.has_backup(branch.needs(suspects, :sure)) {
    conflict = branch.find_conflict(edit scout, :sure)
    children += branch.split(edit scout, conflict)
  }

  children
}

// Gives the branch's working path its best backup, and keeps that route if it's the best so far.
// Returns the backup that it hoped for, if that didn't fit.
fn Search.pair(edit self, edit scout: Scout, branch: Branch) -> Path? {
  (working, suspects) = (branch.working.path, branch.suspects())

  hopeful = scout.route_on(working, branch.needs(suspects, :hopeful))
  if scout.request.fits(hopeful) {
    @consider(scout.request, hopeful)
    return none
  }

  // Barring links can't improve on the backup that was found before any were barred.
  if branch.barred.is_empty() {
    sure = scout.route_on(working, branch.needs(suspects, :sure))
    @consider(scout.request, sure)
  }

  hopeful.backup
}

// Keeps a route that fits, if it's the best so far. Backups are compared only for one working path.
fn Search.consider(edit self, request: Request, route: Route) {
  is_better = if route.shared.size != @best.shared.size {
    route.is_safer_than(@best)
  } else if route.working != @best.working {
    route.working.links.size < @best.working.links.size
  } else {
    request.price(route) < request.price(@best)
  }

  if is_better { @best = route }
}

fn Search.pair_up(edit self, edit scout: Scout) {
  for branch in replace(edit @unpaired, []) { _ = @pair(edit scout, branch) }
}
