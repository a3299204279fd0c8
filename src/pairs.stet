// Finds a working path and a backup that share as few hazards as possible.
//
// Taking the best working path and then looking for a backup isn't enough, since that path may
// cross a hazard of every other one. When it does, we find a small set of its hazards that leave
// no backup between them. Any better pair has to avoid one of those on its working path, or else
// share it, and the search branches on which.
//
// A backup may miss a hazard that it was expected to share, and so not fit. The search then also
// branches on which of its links to do without.
//
// Many branches meet the same conflict, so only the first of them pays a try for it.
//
// Once no pair can be safer, the effort that's left goes into those that are as safe.
//
// branches.stet explains the words for hazards, and scout.stet finds the single paths.
import ./branches { Agenda, Branch }
import ./hazards
import ./network { Path }
import ./plan { Route }
import ./scout { Request, Scout }

// How many pairs of paths one search may try. The problem is NP-hard, so there has to be a limit.
pub type Effort = Int where it >= 1

pub data Finding {
  route: Route,
  gave_up: Bool,  // whether the effort ran out, so that a pair that shares less may exist
}

// Returns none if there isn't even a working path. No effort goes into pairs that would share more
// than `most_shared`, so if the result is one of those, it may not be the best of them. Given a
// `fixed_working` path, it seeks only a backup. That path has to fit, and mustn't be booked.
pub fn find_route(
  edit scout: Scout,
  effort: Effort,
  most_shared: Int? = none,
  fixed_working: read Path? = none,
) -> Finding? {
  var search = try Search.start(edit scout, effort, most_shared, fixed_working)
  is_settled = search.seek_safety(edit scout, enough: 0)
  if is_settled { search.break_ties(edit scout) }
  Finding { route: search.best, gave_up: not is_settled }
}

pub type Answer = yes | no | unsettled

// Whether some route that fits is safer than this one. It stops at the first that it finds.
pub fn has_safer_route(
  edit scout: Scout,
  effort: Effort,
  than: read Route?,
  fixed_working: read Path? = none,
) -> Answer {
  most_shared = than.map(route => route.shared.size - 1)
  var search = Search.start(edit scout, effort, most_shared, fixed_working) else return :no
  enough = most_shared else return :yes  // Any route is safer than none.
  is_settled = search.seek_safety(edit scout, enough)
  if search.best.shared.size <= enough { :yes } else if is_settled { :no } else { :unsettled }
}

// How far a search has come.
type Search {
  all_pairs: Branch,
  most_shared: Int?,
  budget: Budget,
  best: Route,
  unpaired: List<Branch> = [],  // these were tried, but haven't been given their best backup
  no_safer: List<Branch> = [],  // these have no safer pair than the best, but may have one as safe
}

fn Search.start(
  edit scout: Scout,
  effort: Effort,
  most_shared: Int?,
  fixed_working: read Path?,
) -> Search? {
  all_pairs = try branches.all_pairs(edit scout, fixed_working)
  first = all_pairs.working.path
  best = hazards.route_along(scout.request.network, first, first)
  Search { all_pairs, most_shared, budget: Budget(effort), best }
}

fn Search.is_wanted(self, shared: Int) -> Bool {
  if @most_shared is some(most) { shared <= most } else { true }
}

// ## Safety

// Goes on until no pair can be safer than the best, or that shares no more than `enough`. Returns
// false if the effort ran out first.
fn Search.seek_safety(edit self, edit scout: Scout, enough: Int) -> Bool {
  var agenda = Agenda([@all_pairs])
  while agenda.next() is some(branch) {
    if @needs_best_so_far(agenda) {
      for tried in replace(edit @unpaired, []) { _ = @pair(edit scout, tried) }
    }

    (least, shared) = (branch.tolerated.size, @best.shared.size)
    if shared > enough and least < shared and @is_wanted(least) {
      agenda.add(@divide(edit scout, branch) else return false)
    } else {
      @no_safer.push(branch)
    }
  }

  true
}

// A branch with no good backup is left unpaired, since finding its least bad one is slow, and
// needless if the search gets to a good one. But the best pair so far matters when it's all that
// there will be, or when it can save effort for the branches that bar links.
fn Search.needs_best_so_far(self, agenda: Agenda) -> Bool {
  @budget.tries == 0 or agenda.has_barred
}

// ## Ties

// Of the pairs that are as safe as the best, seeks the working path with the fewest links, and then
// its cheapest backup.
fn Search.break_ties(edit self, edit scout: Scout) {
  // Of the pairs that share only what's unavoidable, the best is the first to be found.
  shared = @best.shared.size
  if shared <= @all_pairs.tolerated.size or not @is_wanted(shared) { return }

  var ties = replace(edit @no_safer, [])
  if not @all_pairs.has_one_working {
    @improve(edit scout, ties, may_have_shorter_working)
    working = scout.request.candidate(@best.working)
    ties = [Branch { ..@all_pairs, working, has_one_working: true }]
  }

  @improve(edit scout, ties, may_be_as_safe)
}

fn may_have_shorter_working(branch: Branch, best: Route) -> Bool {
  (branch.tolerated.size, branch.working.path.links.size)
    < (best.shared.size, best.working.links.size)
}

fn may_be_as_safe(branch: Branch, best: Route) -> Bool { branch.tolerated.size <= best.shared.size }

// Tries the branches that may beat the best pair, for as long as the effort lasts.
fn Search.improve(
  edit self,
  edit scout: Scout,
  take start: List<Branch>,
  may_beat: fn(Branch, Route) -> Bool,
) {
  var agenda = Agenda(start)
  while agenda.next() is some(branch) {
    if may_beat(branch, @best) { agenda.add(@divide(edit scout, branch) else return) }
  }
}

// ## One branch

// What's left of a search's effort. A branch whose conflict is already known costs a recall and not
// a try, since it's much quicker, but there may be too many of those as well.
type Budget { tries: Int, recalls: i128 }

const recalls_per_try = 25

fn Budget.new(effort: Effort) -> Budget {
  Budget { tries: effort, recalls: i128(effort) * recalls_per_try }
}

// Returns smaller branches that hold all of this one's pairs that are better than the best so far,
// or none if the budget can't pay for that.
fn Search.divide(edit self, edit scout: Scout, branch: Branch) -> List<Branch>? {
  if @budget.recalls > 0 and branch.known_conflict(scout) is some(conflict) {
    @budget.recalls -= 1
    return branch.split(edit scout, conflict)
  }

  if @budget.tries == 0 { return none }
  @budget.tries -= 1
  @explore(edit scout, branch)
}

// One try, which either gives the branch's working path a good backup or finds what's in the way.
fn Search.explore(edit self, edit scout: Scout, branch: Branch) -> List<Branch> {
  suspects = branch.suspects()
  if not scout.has_backup(branch.needs(branch.met + suspects, :hopeful)) {
    @unpaired.push(branch)
    conflict = branch.find_conflict(edit scout, :hopeful)
    return branch.split(edit scout, conflict)
  }

  misfit = @pair(edit scout, branch) else return []

  // The hopeful backup avoided every suspect, but missed a hazard that it had no room for.
  var children = branch.bar_each_link(scout.request.network, misfit)

  // Those branches may never get a turn, so go on with the backups that have room for everything.
  if branch.barred.is_empty() and not scout.has_backup(branch.needs(suspects, :sure)) {
    conflict = branch.find_conflict(edit scout, :sure)
    children += branch.split(edit scout, conflict)
  }

  children
}

// Gives the branch's working path its best backup, and keeps that route if it's the best so far.
// Returns the backup that it hoped for, if that didn't fit.
fn Search.pair(edit self, edit scout: Scout, branch: Branch) -> Path? {
  (working, suspects) = (branch.working.path, branch.suspects())
  hopeful = scout.route_on(working, branch.needs(suspects, :hopeful))
  if scout.request.fits(hopeful) {
    @consider(scout.request, hopeful)
    return none
  }

  // Barring links can't improve on the backup that was found before any were barred.
  if branch.barred.is_empty() {
    sure = scout.route_on(working, branch.needs(suspects, :sure))
    @consider(scout.request, sure)
  }

  hopeful.backup
}

// Keeps a route that fits, if it's the best so far. Backups are compared only for one working path.
fn Search.consider(edit self, request: Request, route: Route) {
  is_better = if route.shared.size != @best.shared.size {
    route.is_safer_than(@best)
  } else if route.working != @best.working {
    route.working.links.size < @best.working.links.size
  } else {
    request.price(route) < request.price(@best)
  }

  if is_better { @best = route }
}
