// What the kept paths need by themselves, before anything is planned around them.
import ./hazards
import ./ledger { Ledger }
import ./network { Circuit, CircuitId, HazardId, LinkId, Network }
import ./plan { Route }

// The route that a circuit has if nothing is planned for it.
pub fn route(network: Network, circuit: Circuit) -> Route? {
  kept = try circuit.kept
  hazards.route_along(network, kept.working, kept.backup else kept.working)
}

// A ledger with nothing booked but these circuits' kept paths, which have to fit.
pub fn booked(network: Network, circuits: [Circuit]) -> Ledger {
  var ledger = Ledger.new(network)
  for circuit in circuits {
    if route(network, circuit) is some(held) { ledger.book(network, held, circuit.demand) }
  }

  ledger
}

// Some circuits, and their total demand. A file's may add up to more than an Int, so these can't be
// booked in a Ledger until they're known to fit.
pub data Load { units: i128 = 0, circuits: List<CircuitId> = [] }

fn Load.add(edit self, network: Network, id: CircuitId) {
  @units += network.circuits[id].demand
  @circuits.push(id)
}

pub data Overload {
  link: LinkId,
  working: Load,
  spare: (HazardId, Load)?,  // the worst hazard and what it moves here, if any moves anything
}

pub fn Overload.units(self) -> i128 { @working.units + (@spare?.1.units else 0) }

// The links that are too small for the kept paths and their spare, in the file's order.
pub fn overloads(network: Network) -> List<Overload> {
  var working = SideTable<LinkId, Load>.filled(network.links, Load {})
  var backups = SideTable<LinkId, List<CircuitId>>.filled(network.links, [])
  var triggers = Map<CircuitId, List<HazardId>>()
  for id: CircuitId, circuit in network.circuits {
    held = route(network, circuit) else continue
    for link in held.working.links { working[link].add(network, id) }
    for link in held.spare_links() { backups[link].push(id) }
    triggers[id] = hazards.rerouting(network, held)
  }

  var found = List<Overload>()
  for id: LinkId, link in network.links {
    spare = worst_hazard(network, backups[id], triggers)
    overload = Overload { link: id, working: working[id], spare }
    if overload.units() > link.capacity { found.push(overload) }
  }

  found
}

// Of several hazards that move as much onto these backups, it's the one that was declared first.
fn worst_hazard(
  network: Network,
  backups: [CircuitId],
  triggers: Map<CircuitId, List<HazardId>>,
) -> (HazardId, Load)? {
  var moved = Map<HazardId, Load>()
  for id in backups {
    for hazard in triggers[id] { moved.get_or_insert(hazard, Load {}).add(network, id) }
  }

  worst = try moved.keys().min_by(hazard => (-moved[hazard].units, hazard))
  (worst, moved[worst])
}
