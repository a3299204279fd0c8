// Why no circuit is worse off for a move, or for the circuits that are listed below it.
part of planner

// ## Priority

// Circuits that are added to the end of a file, with no kept path, never cost one above them its
// route or its protection, at the same effort.
pub proof fn later_circuits_cost_no_status(shorter: Network, longer: Network, effort: Effort) {
  require longer.hazards == shorter.hazards,
    longer.sites == shorter.sites,
    longer.links == shorter.links
  require shorter.circuits.is_prefix_of(longer.circuits)
  require every added in longer.circuits[shorter.circuits.size..] { added.kept is none }
  claim if make_plan(shorter, effort) returns before and make_plan(longer, effort) returns after {
    every i in 0..shorter.circuits.size {
      (was, now) = (Status.of(before.routes[i]), Status.of(after.routes[i]))
      (if was == :protected { now == :protected }) and (if was == :exposed { now != :unrouted })
    }
  }

  // Both runs start alike, so the longer one passes through the shorter one's last admission.
  prove identical(new_planner(shorter, effort), new_planner(longer, effort))

  start = new_planner(longer, effort)
  if after_admitting(start, longer.circuits) is not none {
    admitting_more_keeps_safety(start, shorter.circuits, longer.circuits)
  }
}

proof fn admitting_more_keeps_safety(start: Planner?, fewer: [Circuit], more: [Circuit]) {
  require fewer.is_prefix_of(more), after_admitting(start, more) is not none
  claim after_admitting(start, more) is some(later)
    and after_admitting(start, fewer) is some(earlier)
    and are_as_safe(later.routes(), earlier.routes())

  if more.size > fewer.size {
    admitting_more_keeps_safety(start, fewer, more[..more.size - 1])
  }
}

// The results here are optional since, to a proof, a call that doesn't return gives none.
fn new_planner(network: Network, effort: Effort) -> Planner? { Planner.new(network, effort) }

fn with_one_more(planner: Planner, circuit: Circuit) -> Planner? {
  var next = copy planner
  next.admit(circuit)
  next
}

spec fn after_admitting(start: Planner?, circuits: [Circuit]) -> Planner? {
  last = circuits.last() else return start
  with_one_more(try after_admitting(start, circuits[..circuits.size - 1]), last)
}

spec fn have_same_statuses(one: [Route?], other: [Route?]) -> Bool {
  one.size == other.size and (every i in 0..one.size { Status.of(one[i]) == Status.of(other[i]) })
}

// ## Making room

// A circuit that has been displaced has only the paths that it keeps, so it's never displaced
// again.
spec fn Planner.has_planned_path(self, i: Int) -> Bool {
  @routes().get(i) is some(some(route))
    and @network.circuits.get(i) is some(circuit)
    and (if circuit.kept is some(paths) { paths.backup is none and route.backup != route.working })
}

spec fn is_displaced(displaced: [(CircuitId, Route)], i: Int) -> Bool {
  any (id, _) in displaced { Int(id) == i }
}

// Each displaced circuit is listed with the route that it had.
spec fn holds_routes_from(displaced: [(CircuitId, Route)], was: [Route?]) -> Bool {
  every (id, route) in displaced { Int(id) < was.size and was[Int(id)] == route }
}

spec fn differ_only_at(displaced: [(CircuitId, Route)], now: [Route?], was: [Route?]) -> Bool {
  now.size == was.size
    and (every i in 0..was.size { now[i] == was[i] or is_displaced(displaced, i) })
}
