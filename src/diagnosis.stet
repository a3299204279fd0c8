// Finds out what keeps a circuit from being protected, by lifting one constraint at a time.
import ./ledger { Ledger }
import ./network { Circuit, Network }
import ./pairs { Effort, Finding, Request }
import ./pathfinder { Atlas }
import ./plan { Obstacle, Route }

// `gave_up` says whether the circuit's own search ran out of effort.
pub fn find_obstacle(
  network: Network,
  atlas: Atlas,
  circuit: Circuit,
  route: Route?,
  gave_up: Bool,
  effort: Effort,
) -> Obstacle {
  if search_ignoring_capacity(network, atlas, circuit, circuit.max_delay.units, effort)
      is some(roomy) {
    if roomy.route.is_safer_than(route) {
      return if gave_up { :capacity_or_effort } else { :capacity }
    }

    if roomy.gave_up { return :effort }
  }

  if search_ignoring_capacity(network, atlas, circuit, none, effort) is some(unhurried) {
    if unhurried.route.is_safer_than(route) { return :delay }
    if unhurried.gave_up { return :effort }
  }

  :layout
}

fn search_ignoring_capacity(
  network: Network,
  atlas: Atlas,
  circuit: Circuit,
  max_delay: i128?,
  effort: Effort,
) -> Finding? {
  ledger = Ledger.new(network)
  trip = atlas.trip(circuit.from, circuit.to, max_delay)
  Request { network, ledger, trip, demand: 0 }.find_route(effort)
}
