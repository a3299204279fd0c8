// Routes all the circuits, in the order that they're listed.
import ./audit
import ./diagnosis
import ./ledger { Ledger }
import ./network { CircuitId, Network }
import ./pairs { Effort, Finding, Request }
import ./pathfinder { Atlas }
import ./plan { Obstacle, Plan, Route, Status }
import ./rules

pub fn make_plan(network: Network, effort: Effort) -> Plan {
  // The searches need no proof, since a plan only leaves here if it passes the audit.
  claim rules.is_sound(network, result)

  var planner = Planner.new(network, effort)
  for id: CircuitId, _ in network.circuits { planner.place(id) }

  plan = Plan {
    routes: planner.routes.items,
    reservations: planner.ledger.reservations(),
    obstacles: planner.obstacles(),
  }

  if not audit.is_sound(network, plan) { panic("the plan failed its audit, so it wasn't printed") }
  plan
}

type Planner {
  network: read Network,
  atlas: Atlas,
  effort: Effort,
  routes: SideTable<CircuitId, Route?>,
  ledger: Ledger,                       // always has exactly these routes booked
  gave_up: SideTable<CircuitId, Bool>,  // whether each circuit's last search ran out of effort
}

fn Planner.new(network: Network, effort: Effort) -> Planner {
  Planner {
    network,
    atlas: Atlas.new(network),
    effort,
    routes: SideTable.filled(network.circuits, none),
    ledger: Ledger.new(network),
    gave_up: SideTable.filled(network.circuits, false),
  }
}

// Gives a circuit a route or takes it away, and returns the one that it had.
fn Planner.assign(edit self, id: CircuitId, take route: Route?) -> ignorable Route? {
  demand = @network.circuits[id].demand
  if @routes[id] is some(previous) { @ledger.release(@network, previous, demand) }
  if route is some(next) { @ledger.book(@network, next, demand) }
  replace(edit @routes[id], route)
}

fn Planner.place(edit self, id: CircuitId) {
  finding = @search(id) else return
  @gave_up[id] = finding.gave_up
  @assign(id, finding.route)
}

// The best route beside those that are booked, for a circuit that has none.
fn Planner.search(self, id: CircuitId) -> Finding? {
  circuit = @network.circuits[id]
  trip = @atlas.trip(circuit.from, circuit.to, circuit.max_delay.units)
  Request { network: @network, ledger: @ledger, trip, demand: circuit.demand }.find_route(@effort)
}

fn Planner.obstacles(self) -> Map<CircuitId, Obstacle> {
  var obstacles = Map<CircuitId, Obstacle>()
  for id: CircuitId, circuit in @network.circuits {
    if Status.of(@routes[id]) == :protected { continue }
    obstacles[id] =
      diagnosis.find_obstacle(@network, @atlas, circuit, @routes[id], @gave_up[id], @effort)
  }

  obstacles
}
