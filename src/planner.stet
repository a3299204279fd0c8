// Books the kept paths, admits the circuits one at a time in the order that they're listed, and
// then saves what units it can. No admission depends on the circuits below, apart from their kept
// paths, and no move leaves a circuit less safe. So a file with more circuits to plan passes
// through the plan for a shorter one, and from there each circuit's status can only get better.
//
// This file has the planner's state, and each of its jobs has a part.
part planner/admission, planner/ideals, planner/moves, planner/priority, planner/room
part planner/savings, proofs/planner

import ./audit
import ./diagnosis
import ./kept
import ./ledger { Ledger, Shortage }
import ./network { Circuit, CircuitId, LinkId, Network, Units }
import ./pairs { Effort }
import ./plan { Obstacle, Plan, Route, Status }
import ./rules { are_as_safe, is_as_safe }
import ./searcher { Outcome, Searcher }

// The kept paths have to fit by themselves, as `kept.overloads` checks.
pub fn make_plan(network: Network, effort: Effort) -> Plan {
  // The searches need no proof, since a plan only leaves here if it passes the audit.
  claim rules.is_sound(network, result)

  // Each circuit has the status that it had when the last one was admitted.
  claim after_admitting(new_planner(network, effort), network.circuits) is some(admitted)
    and have_same_statuses(result.routes, admitted.routes())

  // A reason is given for each circuit that isn't protected, and for no other.
  claim every id: CircuitId {
    result.obstacles.has(id)
      == (result.routes.get(Int(id)) is some(route) and Status.of(route) != :protected)
  }

  var planner = Planner.new(network, effort)
  for at, circuit in network.circuits {
    invariant identical(
      after_admitting(new_planner(network, effort), network.circuits[..at]),
      some(planner),
    )

    invariant planner.network.circuits.size == at

    planner.admit(circuit)
  }

  planner.save_units()

  obstacles = planner.obstacles()
  plan = Plan { routes: planner.routes(), reservations: planner.ledger.reservations(), obstacles }

  if not audit.is_sound(network, plan) { panic("the plan failed its audit, so it wasn't printed") }
  plan
}

// Its network has only the circuits that it has admitted, so no move can depend on a later one.
type Planner {
  network: Network,
  placements: Placements,
  ledger: Ledger,     // always has their routes booked, and the kept paths of circuits yet to come
  kept_only: Ledger,  // has every kept path booked, and nothing else
  searcher: Searcher,
  ideals: Map<CircuitId, Ideal> = Map(),  // those that are known so far
  next_repack: Size = 0,                  // how many have to be admitted before the next repack
}

// All that moves change for a circuit. To be able to undo them, keep a copy of the placements.
type Placement {
  route: Route?,
  // what kept its last search from protection
  shortages: Set<Shortage> = Set(),
  // and what kept it from a better status beside just the kept paths and the circuits above it
  shortages_above: Set<Shortage> = Set(),
}

type Placements = SideTable<CircuitId, Placement>

// Starts with the network's sites, links and kept paths, and none of its circuits.
fn Planner.new(network: Network, effort: Effort) -> Planner {
  empty = Network { ..network, circuits: [] }
  ledger = kept.booked(empty, network.circuits.filter(circuit => circuit.kept is not none))
  Planner {
    network: empty,
    placements: SideTable.new(),
    ledger,
    kept_only: ledger,
    searcher: Searcher.new(empty, effort),
  }
}

// The circuits that have had their turn, in order.
fn Planner.admitted(self) -> List<CircuitId> {
  List.filled_by(@network.circuits.size, i => CircuitId(i))
}

fn Planner.routes(self) -> List<Route?> { @placements.items.map(placed => placed.route) }

fn Planner.demand(self, id: CircuitId) -> Units { @network.circuits[id].demand }

fn Planner.kept_route(self, id: CircuitId) -> Route? { kept.route(@network, @network.circuits[id]) }

fn Planner.is_protected(self, id: CircuitId) -> Bool {
  Status.of(@placements[id].route) == :protected
}

fn Planner.statuses(self) -> List<Status> {
  @placements.items.map(placed => Status.of(placed.route))
}

// Gives a circuit a route or takes it away, and returns the one that it had. That frees its kept
// paths too, so they have to be put back before another circuit is searched for.
fn Planner.assign(edit self, id: CircuitId, take route: Route?) -> ignorable Route? {
  claim Int(id) < @routes().size and result == (old @routes())[Int(id)]
  claim @routes() == (old @routes()).with_item_at(Int(id), old route)

  @ledger.rebook(@network, from: @placements[id].route, to: route, @demand(id))
  replace(edit @placements[id].route, route)
}

// Undoes every move since the copy was made. A search that gave up meanwhile still counts.
fn Planner.restore(edit self, take before: Placements) {
  claim @placements == old before

  moved = @admitted().filter(id => @placements[id].route != before[id].route)
  for id in moved { @assign(id, none) }
  for id in moved { @assign(id, before[id].route) }
  @placements = before
}

fn Planner.obstacles(edit self) -> Map<CircuitId, Obstacle> {
  claim every id: CircuitId {
    result.has(id)
      == (Int(id) < @network.circuits.size and Status.of(@placements[id].route) != :protected)
  }

  cut_short = @searcher.cut_short()
  var obstacles = Map<CircuitId, Obstacle>()
  for id: CircuitId, circuit in @network.circuits {
    if @is_protected(id) { continue }
    route = @placements[id].route
    is_safest_at_any_capacity = @is_safest_at_any_capacity(id)
    obstacles[id] = @ledger.without(@network, route, circuit.demand, others => {
      diagnosis.Case {
        network: @network,
        atlas: @searcher.atlas,
        effort: @searcher.effort,
        others,
        circuit,
        route,
        was_cut_short: cut_short.has(id),
        is_safest_at_any_capacity,
      }.obstacle()
    })
  }

  obstacles
}
