// Finds out what keeps a circuit from being protected, by lifting one constraint at a time.
import ./ledger { Ledger }
import ./network { Circuit, Network }
import ./pairs { Effort, Finding, Request }
import ./pathfinder { Atlas }
import ./plan { Obstacle, Route }

// `gave_up` says whether the effort cut short any of the planner's attempts for the circuit.
pub fn find_obstacle(
  network: Network,
  atlas: Atlas,
  circuit: Circuit,
  route: Route?,
  gave_up: Bool,
  effort: Effort,
) -> Obstacle {
  if search_ignoring_capacity(network, atlas, circuit, circuit.max_delay.units, effort)
      is some(roomy) {
    if roomy.route.is_safer_than(route) {
      return if gave_up { :capacity_or_effort } else { :capacity }
    }

    if roomy.gave_up { return :effort }
  }

  if search_ignoring_capacity(network, atlas, circuit, none, effort) is some(unhurried) {
    if unhurried.route.is_safer_than(route) { return :delay }
    if unhurried.gave_up { return :effort }
  }

  :layout
}

// For a circuit with a kept path, this first asks whether giving that up would help. The ledger has
// every other circuit booked, and not this one.
pub fn find_kept_obstacle(
  network: Network,
  atlas: Atlas,
  ledger: Ledger,
  circuit: Circuit,
  route: Route,
  gave_up: Bool,
  effort: Effort,
) -> Obstacle {
  trip = atlas.trip(circuit.from, circuit.to, circuit.max_delay.units)
  var request = Request {
    network,
    ledger,
    trip,
    demand: circuit.demand,
    kept_working: route.working,
  }

  new_backup = request.find_safer_route(effort, route) else panic("its own working path fits")
  if new_backup.route.is_safer_than(route) {
    // A planned backup is only this easy to beat if its own search gave up.
    return if circuit.keeps_backup() { :kept_backup } else { :effort }
  }

  request.kept_working = none
  new_pair = request.find_safer_route(effort, route) else panic("its own working path fits")
  if new_pair.route.is_safer_than(route) {
    // Nobody should move live traffic while a new backup might still do.
    return if gave_up or new_backup.gave_up { :effort } else { :kept_working }
  }

  obstacle = find_obstacle(network, atlas, circuit, route, gave_up or new_pair.gave_up, effort)
  if obstacle != :capacity { return obstacle }

  // Nobody should order an upgrade without knowing that live traffic has to move as well.
  empty = Ledger.new(network)
  roomy = Request {
    network,
    ledger: empty,
    trip,
    demand: 0,
    kept_working: route.working,
  }.find_safer_route(effort, route) else panic("its own working path fits")

  if roomy.route.is_safer_than(route) { return :capacity }
  if roomy.gave_up { :capacity_or_effort } else { :kept_working_and_capacity }
}

fn search_ignoring_capacity(
  network: Network,
  atlas: Atlas,
  circuit: Circuit,
  max_delay: i128?,
  effort: Effort,
) -> Finding? {
  ledger = Ledger.new(network)
  trip = atlas.trip(circuit.from, circuit.to, max_delay)
  Request { network, ledger, trip, demand: 0 }.find_route(effort)
}
