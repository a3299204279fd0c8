// Finds out what keeps a circuit from being protected, by lifting one constraint at a time.
import ./ledger { Ledger }
import ./network { Circuit, Network, Path }
import ./pairs { Answer, Effort, Request }
import ./pathfinder { Atlas, Trip }
import ./plan { Obstacle, Route }

// `gave_up` says whether the effort cut short any of the planner's attempts for the circuit.
pub fn find_obstacle(
  network: Network,
  atlas: Atlas,
  circuit: Circuit,
  route: Route?,
  gave_up: Bool,
  effort: Effort,
) -> Obstacle {
  trip = atlas.trip(circuit.from, circuit.to, circuit.max_delay.units)
  match has_safer_ignoring_capacity(network, trip, route, effort) {
    :yes => if gave_up { :capacity_or_effort } else { :capacity }
    :unsettled => :effort
    :no => delay_or_layout(network, atlas, circuit, route, effort)
  }
}

// For a circuit that no capacity would give a safer route within its delay limit.
pub fn delay_or_layout(
  network: Network,
  atlas: Atlas,
  circuit: Circuit,
  route: Route?,
  effort: Effort,
) -> Obstacle {
  unhurried = atlas.trip(circuit.from, circuit.to, none)
  match has_safer_ignoring_capacity(network, unhurried, route, effort) {
    :yes => :delay
    :unsettled => :effort
    :no => :layout
  }
}

// For a circuit with a kept path, this first asks whether giving that up would help. The ledger has
// every other circuit booked, and not this one.
pub fn find_kept_obstacle(
  network: Network,
  atlas: Atlas,
  ledger: Ledger,
  circuit: Circuit,
  route: Route,
  gave_up: Bool,
  effort: Effort,
) -> Obstacle {
  trip = atlas.trip(circuit.from, circuit.to, circuit.max_delay.units)
  var request = Request {
    network,
    ledger,
    trip,
    demand: circuit.demand,
    kept_working: route.working,
  }

  new_backup = request.has_safer_route(effort, than: route)
  if new_backup == :yes {
    // A planned backup is only this easy to beat if its own search gave up.
    return if circuit.keeps_backup() { :kept_backup } else { :effort }
  }

  request.kept_working = none
  new_pair = request.has_safer_route(effort, than: route)
  if new_pair == :yes {
    // Nobody should move live traffic while a new backup might still do.
    return if gave_up or new_backup == :unsettled { :effort } else { :kept_working }
  }

  obstacle =
    find_obstacle(network, atlas, circuit, route, gave_up or new_pair == :unsettled, effort)
  if obstacle != :capacity { return obstacle }

  // Nobody should order an upgrade without knowing that live traffic has to move as well.
  match has_safer_ignoring_capacity(network, trip, route, effort, kept_working: route.working) {
    :yes => :capacity
    :unsettled => :capacity_or_effort
    :no => :kept_working_and_capacity
  }
}

fn has_safer_ignoring_capacity(
  network: Network,
  trip: Trip,
  route: Route?,
  effort: Effort,
  kept_working: read Path? = none,
) -> Answer {
  ledger = Ledger.new(network)
  Request { network, ledger, trip, demand: 0, kept_working }.has_safer_route(effort, than: route)
}
