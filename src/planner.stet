// Books the kept paths, and then admits the circuits one at a time, in the order that they're
// listed. Nothing that's done for one depends on those below it, apart from their kept paths, and
// no move leaves a circuit less safe. So a file with more circuits to plan passes through the plan
// for a shorter one, and from there each circuit's status can only get better.
//
// A move may free room that a circuit could use if those below it weren't there. Unless it then
// gets that room, the move is undone.
part proofs/planner

import ./audit
import ./diagnosis
import ./kept
import ./ledger { Ledger, Shortage }
import ./network { Circuit, CircuitId, LinkId, Network, Units }
import ./pairs { Effort }
import ./plan { Obstacle, Plan, Route, Status }
import ./rules { are_as_safe, is_as_safe }
import ./searcher { Outcome, Searcher }

// Each sweep takes as long as the first, and saves less than the one before.
const max_final_sweeps = 3

// The kept paths have to fit by themselves, as `kept.overloads` checks.
pub fn make_plan(network: Network, effort: Effort) -> Plan {
  // The searches need no proof, since a plan only leaves here if it passes the audit.
  claim rules.is_sound(network, result)

  // Each circuit has the status that it had when the last one was admitted.
  claim after_admitting(new_planner(network, effort), network.circuits) is some(admitted)
    and have_same_statuses(result.routes, admitted.routes())

  // A reason is given for each circuit that isn't protected, and for no other.
  claim every id: CircuitId {
    result.obstacles.has(id)
      == (result.routes.get(Int(id)) is some(route) and Status.of(route) != :protected)
  }

  var planner = Planner.new(network, effort)
  for at, circuit in network.circuits {
    invariant identical(
      after_admitting(new_planner(network, effort), network.circuits[..at]),
      some(planner),
    )

    invariant planner.network.circuits.size == at

    planner.admit(circuit)
  }

  planner.save_units()

  obstacles = planner.obstacles()
  plan = Plan { routes: planner.routes(), reservations: planner.ledger.reservations(), obstacles }

  if not audit.is_sound(network, plan) { panic("the plan failed its audit, so it wasn't printed") }
  plan
}

// Its network has only the circuits that it has admitted, so no move can depend on a later one.
type Planner {
  network: Network,
  placements: Placements,
  ledger: Ledger,     // always has their routes booked, and the kept paths of circuits yet to come
  kept_only: Ledger,  // has every kept path booked, and nothing else
  searcher: Searcher,
  ideals: Map<CircuitId, Ideal> = Map(),  // those that are known, which no move can change
  next_repack: Size = 0,                  // how many have to be admitted before the next repack
}

// All that moves change for a circuit. To be able to undo them, keep a copy of the placements.
type Placement {
  route: Route?,
  // what kept its last search from protection
  shortages: Set<Shortage> = Set(),
  // and what kept it from a better status beside just the kept paths and the circuits above it
  shortages_above: Set<Shortage> = Set(),
}

type Placements = SideTable<CircuitId, Placement>

// Starts with the network's sites, links and kept paths, and none of its circuits.
fn Planner.new(network: Network, effort: Effort) -> Planner {
  empty = Network { ..network, circuits: [] }
  ledger = kept.booked(empty, network.circuits.filter(circuit => circuit.kept is not none))
  Planner {
    network: empty,
    placements: SideTable.new(),
    ledger,
    kept_only: ledger,
    searcher: Searcher.new(empty, effort),
  }
}

// Adds a circuit that has only the paths that it keeps, which are booked already.
fn Planner.enroll(edit self, circuit: Circuit) -> CircuitId {
  @network.circuits.push(circuit)
  @placements.push(Placement { route: kept.route(@network, circuit) })
  CircuitId(@network.circuits.size - 1)
}

// The circuits that have had their turn, in order.
fn Planner.admitted(self) -> List<CircuitId> {
  List.filled_by(@network.circuits.size, i => CircuitId(i))
}

// Gives a circuit a route or takes it away, and returns the one that it had. That frees its kept
// paths too, so they have to be put back before another circuit is searched for.
fn Planner.assign(edit self, id: CircuitId, take route: Route?) -> ignorable Route? {
  claim Int(id) < @routes().size and result == (old @routes())[Int(id)]
  claim @routes() == (old @routes()).with_item_at(Int(id), old route)

  @ledger.rebook(@network, from: @placements[id].route, to: route, @demand(id))
  replace(edit @placements[id].route, route)
}

fn Planner.routes(self) -> List<Route?> { @placements.items.map(placed => placed.route) }

fn Planner.demand(self, id: CircuitId) -> Units { @network.circuits[id].demand }

fn Planner.kept_route(self, id: CircuitId) -> Route? { kept.route(@network, @network.circuits[id]) }

fn Planner.is_protected(self, id: CircuitId) -> Bool {
  Status.of(@placements[id].route) == :protected
}

fn Planner.statuses(self) -> List<Status> {
  @placements.items.map(placed => Status.of(placed.route))
}

// Adds the next circuit, and leaves a plan that would do if the file ended there.
fn Planner.admit(edit self, circuit: Circuit) {
  claim are_as_safe(@routes(), old @routes())

  id = @enroll(circuit)
  attempt = @searcher.begin_attempt(id)
  _ = @reconsider(id)
  @placements[id].shortages_above = @placements[id].shortages
  if @safer_route_alone(id) is not none {
    before = copy @placements
    if @make_room(id) or @repack_for(id) {
      @settle()
      if @is_any_passed_over() { @restore(before) }
    }
  }

  @searcher.end_attempt(attempt)
}

// Undoes every move since the copy was made. A search that gave up meanwhile still counts.
fn Planner.restore(edit self, take before: Placements) {
  claim @placements == old before

  moved = @admitted().filter(id => @placements[id].route != before[id].route)
  for id in moved { @assign(id, none) }
  for id in moved { @assign(id, before[id].route) }
  @placements = before
}

// If a new circuit lacks capacity, goes over all of them again, since an early one couldn't pool
// its spare with those that came later. That's slow, so it then waits until there are half as many
// again. Returns whether any circuit moved.
fn Planner.repack_for(edit self, newest: CircuitId) -> Bool {
  claim are_as_safe(@routes(), old @routes())

  count = @network.circuits.size
  if count < @next_repack or @safer_route_alone(newest) is none { return false }
  @next_repack = count + count / 2

  var has_moved = @sweep()
  for id in @admitted() {
    if @make_room(id) { has_moved = true }
  }

  has_moved
}

// Whether some circuit could have a better status beside just the kept paths and those above it.
fn Planner.is_any_passed_over(edit self) -> Bool {
  var above = copy @kept_only
  for id in @admitted() {
    if @network.circuits[id].keeps_backup() { continue }
    if @is_passed_over(id, edit above) { return true }
    above.rebook(@network, from: @kept_route(id), to: @placements[id].route, @demand(id))
  }

  false
}

// `above` has the routes of the circuits above this one, and the kept paths of all the rest.
fn Planner.is_passed_over(edit self, id: CircuitId, edit above: Ledger) -> Bool {
  // Most circuits need no search, since they'd do no better alone, or still lack the same room.
  status = Status.of(@placements[id].route)
  ideal = @safer_route_alone(id) else return false
  if Status.of(ideal) == status { return false }

  demand = @demand(id)
  above.without(@network, @kept_route(id), demand, others => {
    if others.still_has_all(@placements[id].shortages_above, demand) { return false }

    most_shared: Int? = if status == :exposed { 0 } else { none }
    Outcome { route, shortages, .. } = @searcher.search(@network, others, id, most_shared)
    @placements[id].shortages_above = shortages
    route is some(found) and (status == :unrouted or found.is_protected())
  })
}

// A move may leave room for a circuit that had its turn before it.
fn Planner.settle(edit self) {
  claim are_as_safe(@routes(), old @routes())

  // It ends only after a round in which no circuit moved.
  claim last Planner.offer_room returned false

  while @offer_room() {}
}

// Reconsiders each unprotected circuit that may have new room, and returns whether any moved.
fn Planner.offer_room(edit self) -> Bool {
  claim are_as_safe(@routes(), old @routes())
  claim result or @routes() == old @routes()

  var has_moved = false
  for id in @admitted() {
    if not @is_protected(id) and @has_new_room(id) and @reconsider(id) { has_moved = true }
  }

  has_moved
}

// Whether any shortage that a circuit's last search met is over. If not, it needs no other search.
fn Planner.has_new_room(edit self, id: CircuitId) -> Bool {
  if @placements[id].shortages.is_empty() { return false }

  demand = @demand(id)
  @ledger.without(@network, @placements[id].route, demand, others => {
    not others.still_has_all(@placements[id].shortages, demand)
  })
}

// Moves circuits to cheaper routes, once all are admitted. A longer file wouldn't make these moves,
// and so could lose any status that they won. If they'd change one, or pass a circuit over, the
// plan stays as it is.
fn Planner.save_units(edit self) {
  claim are_as_safe(@routes(), old @routes())
  claim @statuses() == (old self).statuses()

  before = copy @placements
  if not @try_final_sweeps() or @is_any_passed_over() { @restore(before) }
}

// Sweeps until little more would be saved, or stops and returns false once a status has changed.
fn Planner.try_final_sweeps(edit self) -> Bool {
  // These moves may leave room too, so it ends only once no unprotected circuit takes any.
  claim if result { last Planner.offer_room returned false }
  claim are_as_safe(@routes(), old @routes())

  statuses = @statuses()
  for _ in 0..max_final_sweeps {
    if not @sweep() { break }
    if @statuses() != statuses { return false }
  }

  @settle()
  @statuses() == statuses
}

// Reconsiders every circuit in order, and returns whether any of them moved.
fn Planner.sweep(edit self) -> Bool {
  claim are_as_safe(@routes(), old @routes())

  var has_moved = false
  for id in @admitted() {
    if @reconsider(id) { has_moved = true }
  }

  has_moved
}

// Searches again for a circuit, and moves it only to a route that's safer, or as safe and cheaper.
fn Planner.reconsider(edit self, id: CircuitId) -> Bool {
  claim are_as_safe(@routes(), old @routes())
  claim result or @routes() == old @routes()

  if @network.circuits[id].keeps_backup() { return false }

  current = @assign(id, none)
  working = if current is some(route) and @is_on_ideal_path(id, route) {
    route.working
  } else {
    none
  }

  outcome = @searcher.search(@network, @ledger, id, most_shared: current?.shared.size, working)

  // If no link turned the search away, the other circuits made no difference.
  if outcome.shortages.is_empty() and not @ideals.has(id) { @ideals[id] = Ideal.of(outcome) }
  @placements[id].shortages = if Status.of(outcome.route) == :protected {
    Set()
  } else {
    take outcome.shortages
  }

  if outcome.route is some(found) and @is_better(id, found, current) {
    @assign(id, found)
    return true
  }

  @assign(id, current)
  false
}

// Neither route may be booked.
fn Planner.is_better(self, id: CircuitId, route: Route, current: Route?) -> Bool {
  other = current else return true
  demand = @demand(id)
  (route.shared.size, @ledger.cost(@network, route, demand))
    < (other.shared.size, @ledger.cost(@network, other, demand))
}

// The route that a circuit would have if it were alone with the kept paths, if that's safer than
// the one it has.
fn Planner.safer_route_alone(edit self, id: CircuitId) -> Route? {
  claim if result is not none {
    @routes().get(Int(id)) is some(current) and is_as_safe(result, current)
  }

  if @is_protected(id) or @network.circuits[id].keeps_backup() { return none }

  route = try @ideal_route(id)
  if route.is_safer_than(@placements[id].route) { route } else { none }
}

// What a circuit could have if it were alone with the kept paths.
type Ideal {
  // none is safer, or as safe with a shorter working path, unless its search gave up
  route: Route?,
  is_safest_at_any_capacity: Bool,
}

fn Ideal.of(outcome: Outcome) -> Ideal {
  Ideal {
    route: outcome.route,
    is_safest_at_any_capacity: outcome.shortages.is_empty() and not outcome.gave_up,
  }
}

fn Planner.ideal_route(edit self, id: CircuitId) -> Route? {
  if not @ideals.has(id) {
    outcome = @kept_only.without(@network, @kept_route(id), @demand(id), others => {
      @searcher.search(@network, others, id, most_shared: none)
    })

    @ideals[id] = Ideal.of(outcome)
  }

  @ideals[id].route
}

// If so, all that a search could still find for the circuit is a cheaper backup.
fn Planner.is_on_ideal_path(self, id: CircuitId, route: Route) -> Bool {
  ideal = @ideals.get(id)?.route else return false
  route.working == ideal.working and not ideal.is_safer_than(route)
}

// Whether it's known that no capacity would give a circuit a safer route than it has.
fn Planner.is_safest_at_any_capacity(self, id: CircuitId) -> Bool {
  @ideals.get(id) is some(ideal)
    and ideal.is_safest_at_any_capacity
    and not (ideal.route is some(route) and route.is_safer_than(@placements[id].route))
}

// Gives a circuit the route that it would have if it were alone, by moving the circuits that are
// in the way. If any of those would end up less safe, everything is put back.
fn Planner.make_room(edit self, id: CircuitId) -> Bool {
  claim are_as_safe(@routes(), old @routes())
  claim result or @routes() == old @routes()

  ideal = @safer_route_alone(id) else return false
  current = @assign(id, none)
  var displaced = List<(CircuitId, Route)>()
  spec was = (old @routes()).with_item_at(Int(id), none)
  while @ledger.full_link(@network, ideal, @demand(id)) is some(link) {
    invariant holds_routes_from(displaced, was) and differ_only_at(displaced, @routes(), was)
    invariant every i in 0..was.size { @routes()[i] == was[i] or not @has_planned_path(i) }

    other = @last_user(link)
    staying = @kept_route(other)
    displaced.push((other, @assign(other, staying) else panic("a link's user has a route")))
  }

  @assign(id, ideal)
  displaced.sort_by(((other, _)) => other)
  attempt = @searcher.begin_attempt(id)
  if @reroute_as_safely(displaced) {
    _ = @reconsider(id)  // Another backup may need less spare, now that it isn't alone.
    return true
  }

  @searcher.end_attempt(attempt)
  @assign(id, none)
  for (other, _) in displaced { @assign(other, none) }

  spec to_restore = displaced
  for at, (other, route) in take displaced {
    invariant differ_only_at(to_restore[at..], @routes(), was)

    @assign(other, route)
  }

  @assign(id, current)
  false
}

// Stops at the first circuit that can't be made as safe as it was.
fn Planner.reroute_as_safely(edit self, displaced: [(CircuitId, Route)]) -> Bool {
  claim differ_only_at(displaced, @routes(), old @routes())
  claim if result {
    every i in 0..@routes().size {
      if is_displaced(displaced, i) {
        any (id, previous) in displaced { Int(id) == i and is_as_safe(@routes()[i], previous) }
      }
    }
  }

  for (id, previous) in displaced {
    @assign(id, none)  // A kept working path is still booked.
    outcome = @searcher.search(@network, @ledger, id, most_shared: previous.shared.size)
    route = take outcome.route else return false
    if previous.is_safer_than(route) { return false }
    @assign(id, route)
  }

  true
}

// The last circuit that has a path on the link and doesn't keep it. Working paths go first, since
// moving one is sure to free units, and a backup's may be pooled.
fn Planner.last_user(self, link: LinkId) -> CircuitId {
  claim @has_planned_path(Int(result))

  ids = @admitted()
  ids.last_where(id => @has_planned_working(id, link))
    else ids.last_where(id => @has_planned_spare(id, link))
    else panic("the route fits beside the kept paths, so a link that's full has another user")
}

fn Planner.has_planned_working(self, id: CircuitId, link: LinkId) -> Bool {
  route = @placements[id].route else return false
  @network.circuits[id].kept is none and route.working.links.has(link)
}

fn Planner.has_planned_spare(self, id: CircuitId, link: LinkId) -> Bool {
  route = @placements[id].route else return false
  not @network.circuits[id].keeps_backup()
    and route.backup.links.has(link)
    and not route.working.links.has(link)
}

fn Planner.obstacles(edit self) -> Map<CircuitId, Obstacle> {
  claim every id: CircuitId {
    result.has(id)
      == (Int(id) < @network.circuits.size and Status.of(@placements[id].route) != :protected)
  }

  cut_short = @searcher.cut_short()
  var obstacles = Map<CircuitId, Obstacle>()
  for id: CircuitId, circuit in @network.circuits {
    if @is_protected(id) { continue }
    if circuit.kept is not none and @placements[id].route is some(route) {
      obstacles[id] = @ledger.without(@network, route, circuit.demand, others => {
        diagnosis.find_kept_obstacle(
          @network,
          @searcher.atlas,
          others,
          circuit,
          route,
          cut_short.has(id),
          @searcher.effort,
        )
      })
    } else if @is_safest_at_any_capacity(id) {
      obstacles[id] = diagnosis.delay_or_layout(
        @network,
        @searcher.atlas,
        circuit,
        @placements[id].route,
        @searcher.effort,
      )
    } else {
      obstacles[id] = diagnosis.find_obstacle(
        @network,
        @searcher.atlas,
        circuit,
        @placements[id].route,
        cut_short.has(id),
        @searcher.effort,
      )
    }
  }

  obstacles
}
