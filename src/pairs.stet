// Finds a working path and a backup that share as few hazards as possible.
//
// Taking the best working path and then looking for a backup isn't enough, since that path may
// cross a hazard of every other one. When it does, we find a small set of its hazards that leave
// no backup between them. Any better pair has to avoid one of those on its working path, or else
// share it, and the search branches on which.
//
// A backup needs no room for a hazard that it shares, but we can't steer it through one. If it
// misses one, and so doesn't fit, the search also branches on which of its links to do without.
//
// Many branches meet the same conflict, so only the first of them pays a try for it.
//
// Once no pair can be safer, the effort that's left goes into those that are as safe.
import bitset { BitSet }
import ./hazards
import ./ledger { Ledger, Shortage }
import ./lessons { Lessons }
import ./network { HazardId, LinkId, Network, Path, Units }
import ./pathfinder { Exit, Price, Trip }
import ./plan { Route }

// How many pairs of paths one search may try. The problem is NP-hard, so there has to be a limit.
pub type Effort = Int where it >= 1

// A branch that an earlier try has already settled costs no try, but there may be too many of those
// as well.
const recalls_per_try = 25

// A request for `demand` units along a trip, beside all that's booked in the ledger.
pub data Request {
  network: read Network,
  ledger: read Ledger,
  trip: read Trip,
  demand: Units,
  // If there's one, only a backup is sought. It has to fit, and mustn't be booked in the ledger.
  kept_working: read Path? = none,
  // All that has turned its searches away. While these last, what they ruled out stays ruled out.
  shortages: Set<Shortage> = Set(),
  // The rest is what its searches have worked out so far.
  lessons: Lessons = Lessons.new(),
  working_paths: Map<List<HazardId>, Frozen<Candidate>?> = Map(),  // by the hazards that they avoid
}

pub data Finding {
  route: Route,
  gave_up: Bool,  // whether the effort ran out, so that a pair that shares less may exist
}

// A working path and the hazards between its ends, which many branches may share.
pub type Candidate { path: Path, hazards: List<HazardId>, meets: BitSet }

fn Request.candidate(self, take path: Path) -> Frozen<Candidate> {
  met = @trip.widest_first(hazards.between(@network, path).keys())
  Frozen.of(Candidate { path, hazards: met, meets: set_of(met) })
}

// A family of pairs, and the working path that we'd like best from it.
type Branch {
  avoided: List<HazardId>,  // the working path stays clear of these
  met: List<HazardId>,  // the working path meets these, so the backup has to stay clear of them
  tolerated: List<HazardId>,  // both paths meet these
  barred: List<HazardId> = [],  // the backup stays off the links whose own hazards these are
  working: Frozen<Candidate>,
  has_one_working: Bool,  // whether all of the family's pairs have this very working path
}

// The hazards on the working path that its backup should stay clear of.
fn Branch.suspects(self) -> List<HazardId> {
  @working.hazards.filter(hazard => not @tolerated.has(hazard))
}

fn Branch.tolerated_on_working(self) -> List<HazardId> {
  @working.hazards.filter(hazard => @tolerated.has(hazard))
}

// Branches that bar links multiply quickly, so they get only the effort that's left over.
fn Branch.rank(self) -> (Size, Size, Size) {
  (@barred.size, @tolerated.size, @working.path.links.size)
}

fn is_more_promising(a: Branch, b: Branch) -> Bool { a.rank() < b.rank() }

// Returns none if there isn't even a working path. No effort goes into pairs that would share more
// than `most_shared`, so if the result is one of those, it may not be the best of them.
pub fn Request.find_route(edit self, effort: Effort, most_shared: Int? = none) -> Finding? {
  var search = try @start(effort, most_shared)
  gave_up = not @pursue(edit search, :safety, [search.all_pairs])

  // Of the pairs that share only what's unavoidable, the best is the first to be found.
  shared = search.best.shared.size
  if not gave_up and shared > search.all_pairs.tolerated.size and search.is_wanted(shared) {
    var ties = replace(edit search.passed_over, [])
    if not search.all_pairs.has_one_working {
      _ = @pursue(edit search, :short_working, ties)
      working = @candidate(search.best.working)
      ties = [Branch { ..search.all_pairs, working, has_one_working: true }]
    }

    _ = @pursue(edit search, :cheap_backup, ties)
  }

  Finding { route: search.best, gave_up }
}

pub type Answer = yes | no | unsettled

// Whether some route that fits is safer than this one. It stops at the first that it finds.
pub fn Request.has_safer_route(edit self, effort: Effort, than: read Route?) -> Answer {
  var search = @start(effort, most_shared: than.map(route => route.shared.size - 1)) else return :no
  if search.is_wanted(search.best.shared.size) { return :yes }

  is_settled = @pursue(edit search, :any_wanted, [search.all_pairs])
  if search.is_wanted(search.best.shared.size) {
    :yes
  } else if is_settled {
    :no
  } else {
    :unsettled
  }
}

// What a search is after. `find_route` takes the last three in order, and never gives up one for a
// later one.
type Goal = any_wanted | safety | short_working | cheap_backup

// How far a search has come.
type Search {
  all_pairs: Branch,
  harmless: List<HazardId>,  // these are sure to cut both paths
  most_shared: Int?,
  tries_left: Int,
  recalls_left: i128,
  best: Route,
  unpaired: List<Branch> = [],     // these were tried, but haven't been given their best backup
  passed_over: List<Branch> = [],  // these may serve the next goal
}

fn Search.is_wanted(self, shared: Int) -> Bool {
  if @most_shared is some(most) { shared <= most } else { true }
}

// Whether the branch may have a pair that's nearer to the goal than the best so far.
fn Search.may_gain_from(self, branch: Branch, goal: Goal) -> Bool {
  (least, shared) = (branch.tolerated.size, @best.shared.size)
  @is_wanted(least) and match goal {
    :any_wanted => not @is_wanted(shared)
    :safety => least < shared
    :short_working => (least, branch.working.path.links.size) < (shared, @best.working.links.size)
    :cheap_backup => least <= shared
  }
}

fn Request.start(edit self, effort: Effort, most_shared: Int?) -> Search? {
  first = if @kept_working is some(kept) {
    @candidate(kept)
  } else {
    try @working_path(avoided: [])
  }

  unavoidable = @unavoidable_hazards(first.path)
  all_pairs = Branch {
    avoided: [],
    met: [],
    tolerated: unavoidable,
    working: first,
    has_one_working: @kept_working is not none,
  }

  Search {
    all_pairs,
    harmless: unavoidable + hazards.at_ends(@network, first.path),
    most_shared,
    tries_left: effort,
    recalls_left: i128(effort) * recalls_per_try,
    best: hazards.route_along(@network, first.path, first.path),
  }
}

// Returns false if the effort ran out before these branches did.
fn Request.pursue(edit self, edit search: Search, goal: Goal, take start: List<Branch>) -> Bool {
  var branches = Heap.of(start, is_more_promising), has_barred = false
  while branches.pop(is_more_promising) is some(branch) {
    // The best pair so far matters when it's all that there will be, or when it can save effort for
    // the branches that bar links.
    if goal is :any_wanted | :safety and (search.tries_left == 0 or has_barred) {
      @pair_up(edit search)
    }

    if not search.may_gain_from(branch, goal) {
      search.passed_over.push(branch)
      continue
    }

    children = if search.recalls_left > 0 and @known_conflict(branch) is some(conflict) {
      search.recalls_left -= 1
      @split(branch, conflict)
    } else if search.tries_left > 0 {
      search.tries_left -= 1
      @explore(edit search, branch)
    } else {
      return false
    }

    for child in take children {
      if not child.barred.is_empty() { has_barred = true }
      branches.push(child, is_more_promising)
    }
  }

  true
}

// Backups are compared only for one working path. Both routes have to fit.
fn Request.is_better(self, route: Route, other: Route) -> Bool {
  if route.shared.size != other.shared.size { return route.is_safer_than(other) }
  if route.working != other.working { return route.working.links.size < other.working.links.size }
  @price(route) < @price(other)
}

// The units that a route would add, and then its backup's delay.
fn Request.price(self, route: Route) -> (i128, i128) {
  delay = route.backup.links.sum(link => i128(@network.links[link].delay.units))
  (@ledger.cost(@network, route, @demand), delay)
}

// Returns smaller branches that hold all of this one's pairs that are better than the best so far.
fn Request.explore(edit self, edit search: Search, branch: Branch) -> List<Branch> {
  (suspects, tolerated) = (branch.suspects(), branch.tolerated_on_working())
  harmless = copy search.harmless

  // Finding the least bad backup is slow, and needless if the search gets to a good one.
  if not @has_backup(branch.needs(branch.met + suspects, covered: [], harmless)) {
    search.unpaired.push(branch)
    return @split(branch, @conflict(branch, suspects, covered: [], harmless))
  }

  misfit = @pair(edit search, branch) else return []

  // The hopeful backup avoided every suspect, but missed a hazard that it had no room for.
  var children = @bar_each_link(branch, misfit)

  // Those branches may never get a turn, so go on with the backups that have room for everything.
  if branch.barred.is_empty()
      and not @has_backup(branch.needs(suspects, covered: tolerated, harmless)) {
    children += @split(branch, @conflict(branch, suspects, covered: tolerated, harmless))
  }

  children
}

// Gives the branch's working path its best backup, and keeps that route if it's the best so far.
// Returns the backup that it hoped for, if that didn't fit.
fn Request.pair(edit self, edit search: Search, branch: Branch) -> Path? {
  (working, suspects) = (branch.working.path, branch.suspects())

  // This counts on the backup to share the tolerated hazards, and so to need no room for them.
  hopeful = @route_on(working, branch.needs(suspects, covered: [], search.harmless))
  if @ledger.full_link(@network, hopeful, @demand) is none {
    if @is_better(hopeful, search.best) { search.best = hopeful }
    return none
  }

  // Barring links can't improve on the backup that was found before any were barred.
  if branch.barred.is_empty() {
    sure =
      @route_on(working, branch.needs(suspects, branch.tolerated_on_working(), search.harmless))
    if @is_better(sure, search.best) { search.best = sure }
  }

  hopeful.backup
}

fn Request.pair_up(edit self, edit search: Search) {
  for branch in replace(edit search.unpaired, []) { _ = @pair(edit search, branch) }
}

// The branches for every backup but this one. Any other stays off one of its links.
fn Request.bar_each_link(self, branch: Branch, backup: Path) -> List<Branch> {
  backup.links
    .map(link => hazards.own(@network, link))
    .filter(own => not branch.tolerated.has(own))
    .map(own => Branch { ..branch, barred: branch.barred + [own] })
}

// Some of the suspects that leave the branch no backup between them.
fn Request.conflict(
  edit self,
  branch: Branch,
  suspects: [HazardId],
  covered: [HazardId],
  harmless: [HazardId],
) -> List<HazardId> {
  // A conflict among the most widespread hazards is the likeliest to come up again.
  blocker = smallest_blocking_set(
    @trip.widest_first(branch.met + suspects.filter(hazard => not branch.met.has(hazard))),
    chosen => not @has_backup(branch.needs(chosen, covered, harmless)),
  )

  // Otherwise it blocks only the backups of this branch.
  if branch.barred.is_empty() and covered.is_empty() { @lessons.add_blocker(blocker) }
  blocker.filter(hazard => not branch.met.has(hazard))
}

// The same, if an earlier try has found some.
fn Request.known_conflict(self, branch: Branch) -> List<HazardId>? {
  @lessons.conflict(
    given: branch.met,
    is_suspect: hazard => branch.working.meets.has(Int(hazard))
      and not branch.tolerated.has(hazard),
  )
}

// The branches in which each hazard is the first of the conflict to be avoided or tolerated.
fn Request.split(edit self, branch: Branch, conflict: [HazardId]) -> List<Branch> {
  var children = List<Branch>()
  for i, hazard in conflict {
    met = branch.met + conflict[..i]
    avoided = branch.avoided + [hazard]
    if not branch.has_one_working and @working_path(avoided) is some(working) {
      children.push(Branch { ..branch, avoided, met, working })
    }

    children.push(Branch { ..branch, met, tolerated: branch.tolerated + [hazard] })
  }

  children
}

// Returns some of the suspects that block between them, none of which could be left out. All of
// them together have to block, and so does anything that includes a set that blocks.
fn smallest_blocking_set(suspects: [HazardId], blocks: fn([HazardId]) -> Bool) -> List<HazardId> {
  var needed = List<HazardId>(), left = suspects.size
  loop {
    enough = left.partition_point(count => not blocks(copy needed + suspects[..count]))
    if enough == 0 { return needed }
    left = enough - 1
    needed.push(suspects[left])
  }
}

// The hazards that every path meets, if it could serve even as a backup.
fn Request.unavoidable_hazards(edit self, any_path: Path) -> List<HazardId> {
  var unavoidable = List<HazardId>(), suspects = hazards.between(@network, any_path).keys()
  while suspects.pop() is some(hazard) {
    if @quickest_backup(Needs { shunned: [hazard], triggers: [] }) is some(detour) {
      on_detour = hazards.between(@network, detour)
      suspects.retain(suspect => on_detour.has(suspect))
    } else {
      unavoidable.push(hazard)
    }
  }

  unavoidable
}

// ## One path at a time

// What a working path asks of its backup.
type Needs {
  shunned: List<HazardId>,   // it should stay clear of these
  triggers: List<HazardId>,  // and have room when any of these strikes
}

// The backup needs room for the shunned hazards and the covered ones. A harmless hazard is sure to
// cut both paths, so it never calls on the backup.
fn Branch.needs(self, shunned: [HazardId], covered: [HazardId], harmless: [HazardId]) -> Needs {
  triggers = (shunned + covered).filter(hazard => not harmless.has(hazard))
  Needs { shunned: shunned + @barred, triggers }
}

fn set_of(ids: [HazardId]) -> BitSet { BitSet.of(ids.map(id => Size(Int(id)))) }

// A working path takes its demand on every link, so the cheapest has the fewest links.
fn Request.working_path(edit self, avoided: [HazardId]) -> Frozen<Candidate>? {
  key = avoided.sorted()
  if @working_paths.get(key) is some(known) { return known }

  shunned = set_of(avoided)
  path = if avoided.is_empty() {
    // This is slower, but it settles exact ties as it always has, so most circuits keep their
    // paths.
    @trip.cheapest(exit => if @can_work_on(exit, shunned) { Price { units: 1 } } else { none })
  } else if @lessons.is_blocked(shunned) {
    none
  } else {
    @trip.shortest(exit => @can_work_on(exit, shunned))
  }

  found = path.map(shortest => @candidate(shortest))
  if found is some(working) { @lessons.add_detour(working.meets) }
  @working_paths[key] = found
  found
}

fn Request.can_work_on(edit self, exit: Exit, shunned: BitSet) -> Bool {
  if @risks(exit, shunned) > 0 { return false }
  has_room = @ledger.free(exit.link) >= @demand
  if not has_room { @shortages.add(:working(exit.link)) }
  has_room
}

// Adds the backup that meets no shunned hazard if it can, and then needs the least new spare.
fn Request.route_on(edit self, working: Path, needs: Needs) -> Route {
  // The search comes back to a link many times, so each one's spare is worked out only once.
  var extra_spare = SideTable<LinkId, Units??>.filled(@network.links, none)
  for link in working.links { extra_spare[link] = some(some(0)) }

  shunned = set_of(needs.shunned)
  backup = @trip.cheapest(exit => {
    units = extra_spare[exit.link] else @ledger.extra_spare(exit.link, @demand, needs.triggers)
    extra_spare[exit.link] = some(units)
    Price { risks: @risks(exit, shunned), units: try units }
  }) else panic("the working path itself is open to the backup")

  for link: LinkId, _ in @network.links {
    if extra_spare[link] is some(none) {
      @shortages.add(@ledger.backup_shortage(link, needs.triggers))
    }
  }

  hazards.route_along(@network, working, backup)
}

fn Request.has_backup(edit self, needs: Needs) -> Bool {
  if @lessons.has_detour(needs.shunned) { return true }

  backup = @quickest_backup(needs) else return false
  if backup.links.all(link => @ledger.free(link) >= @demand) {
    @lessons.add_detour(set_of(hazards.between(@network, backup).keys()))
  }

  true
}

fn Request.quickest_backup(edit self, needs: Needs) -> Path? {
  shunned = set_of(needs.shunned)
  @trip.quickest(exit => {
    if @risks(exit, shunned) > 0 { return false }
    has_room = @ledger.free(exit.link) >= @demand
      or @ledger.extra_spare(exit.link, @demand, needs.triggers) is not none
    if not has_room {
      @shortages.add(@ledger.backup_shortage(exit.link, needs.triggers))
    }

    has_room
  })
}

// How often an exit meets the shunned hazards, on its link and at the site that it leads to.
fn Request.risks(self, exit: Exit, shunned: BitSet) -> Size {
  on_link = @network.links[exit.link].hazards.count(hazard => shunned.has(Int(hazard)))
  if exit.to == @trip.to { return on_link }
  on_link + @network.sites[exit.to].hazards.count(hazard => shunned.has(Int(hazard)))
}
