// Makes every search that may place or move a circuit, so that none of those gives up unnoticed.
// diagnosis.stet makes its own searches, once the plan is finished.
import ./ledger { Ledger, Shortage }
import ./network { CircuitId, Network, Path }
import ./pairs { Effort }
import ./pathfinder { Atlas }
import ./plan { Route }
import ./scout { Request, Scout }

pub type Searcher {
  pub readonly atlas: Atlas,
  pub effort: Effort,
  give_ups: List<CircuitId> = [],  // a circuit for each attempt that the effort cut short, in order
}

pub fn Searcher.new(network: Network, effort: Effort) -> Searcher {
  Searcher { atlas: Atlas.new(network), effort }
}

pub data Outcome {
  route: Route?,
  shortages: Set<Shortage>,  // all that turned the search away
  gave_up: Bool,
}

// The best route for a circuit beside those in the ledger, which mustn't have one of its own. If
// it has a `fixed_working` path, or keeps one, only its backup is sought.
pub fn Searcher.search(
  edit self,
  network: Network,
  ledger: Ledger,
  id: CircuitId,
  most_shared: Int?,
  fixed_working: read Path? = none,
) -> Outcome {
  circuit = network.circuits[id]
  trip = @atlas.trip(circuit.from, circuit.to, circuit.max_delay.units)
  var scout = Scout(Request { network, ledger, trip, demand: circuit.demand })
  finding =
    pairs.find_route(edit scout, @effort, most_shared, fixed_working else circuit.kept?.working)
  gave_up = finding?.gave_up else false
  if gave_up { @give_ups.push(id) }
  Outcome { route: finding?.route, shortages: take scout.shortages, gave_up }
}

// Where an attempt for a circuit began. The attempt includes the searches for those that it moves.
pub type Attempt { circuit: CircuitId, earlier_give_ups: Size }

pub fn Searcher.begin_attempt(self, circuit: CircuitId) -> Attempt {
  Attempt { circuit, earlier_give_ups: @give_ups.size }
}

// The attempt counts as cut short if any search has given up since it began.
pub fn Searcher.end_attempt(edit self, attempt: Attempt) {
  if @give_ups.size > attempt.earlier_give_ups { @give_ups.push(attempt.circuit) }
}

// The circuits for which any attempt was cut short, even one that was undone.
pub fn Searcher.cut_short(self) -> Set<CircuitId> { Set.of(@give_ups) }
