import ./fixtures {
  ample, busy_network, hazard_id, network_of, path_of, random_network, tangled_network, trap_file,
  with_any_paths_kept,
}
import ./ledger { Ledger, Shortage }
import ./model { Pair }
import ./network { Circuit, Kept, Network }
import ./pathfinder { Atlas }

fn search(
  network: Network,
  ledger: Ledger,
  circuit: Circuit,
  effort: Effort,
) -> (Finding?, Set<Shortage>) {
  atlas = Atlas.new(network)
  trip = atlas.trip(circuit.from, circuit.to, circuit.max_delay.units)
  var scout = Scout(Request { network, ledger, trip, demand: circuit.demand })
  finding = find_route(edit scout, effort, fixed_working: circuit.kept?.working)
  (finding, scout.shortages)
}

fn find_first(network: Network, effort: Effort = ample) -> Finding {
  search(network, Ledger.new(network), network.circuits[0], effort).0 else panic("there's a path")
}

test "gives up the best working path if it leaves no backup" {
  network = network_of(trap_file())
  finding = find_first(network)
  expect finding.route.is_protected() and not finding.gave_up
  expect finding.route.working != path_of(network, "a quick b")
}

test "says when its effort ran out, and keeps the best pair that it saw" {
  network = network_of(trap_file())
  finding = find_first(network, effort: 1)
  expect finding.gave_up and finding.route.shared.size == 1
}

test "a site with one link still gets a backup for the rest of the way" {
  network = network_of("""
    site a
    site m
    site b
    link spur a m capacity 1 delay 1ms
    link north m b capacity 1 delay 1ms
    link south m b capacity 1 delay 2ms
    circuit bank a b demand 1 max-delay 3ms
    """)
  expect find_first(network).route == Route {
    working: path_of(network, "a spur m north b"),
    backup: path_of(network, "a spur m south b"),
    shared: [hazard_id(network, "spur"), hazard_id(network, "m")],
  }
}

// There's a link for each way of missing two of the eight carriers, so any two share at least four.
fn leased_lines() -> Network {
  var text = "site a\nsite b\n"
  for i in 0..8 { text.add("hazard c{i}\n") }
  for one in 0..8 {
    for other in 0..one {
      text.add("link l{one}{other} a b capacity 1 delay 1ms through")
      for i in 0..8 {
        if i != one and i != other { text.add(" c{i}") }
      }

      text.add("\n")
    }
  }

  network_of("{text}circuit bank a b demand 1 max-delay 1ms")
}

test "what one try has shown about widespread hazards costs no second try" {
  finding = find_first(leased_lines(), effort: 200)
  expect finding.route.shared.size == 4 and not finding.gave_up
}

test "a kept working path stays, even if it leaves no backup that shares nothing" {
  network = network_of("{trap_file()}\nworking bank quick")
  finding = find_first(network)
  expect finding.route.working == path_of(network, "a quick b")
  expect finding.route.shared.size == 1 and not finding.gave_up
}

// ## Against a search of all paths

// A circuit, what's booked before it, and what its search found.
data Turn {
  network: read Network,
  ledger: read Ledger,
  booked: [Pair],  // the same as the ledger has, for the model
  circuit: read Circuit,
  route: Route?,
  gave_up: Bool,
  shortages: Set<Shortage>,
}

fn Turn.new(network: Network, ledger: Ledger, booked: [Pair], circuit: Circuit) -> Turn {
  (finding, shortages) = search(network, ledger, circuit, ample)
  gave_up = finding?.gave_up else false
  Turn { network, ledger, booked, circuit, route: finding?.route, gave_up, shortages }
}

// What's booked, and this circuit on these paths.
fn Turn.booked_with(self, working: Path, backup: Path) -> List<Pair> {
  @booked + [Pair { demand: @circuit.demand, working, backup }]
}

// Checks each circuit's turn and then books its route. It skips a kept working path with no room.
fn for_each_turn(network: Network, check: fn(Turn)) {
  var ledger = Ledger.new(network), booked = List<Pair>()
  for circuit in network.circuits {
    if circuit.kept is some(kept)
        and kept.working.links.any(link => ledger.free(link) < circuit.demand) {
      continue
    }

    turn = Turn(network, ledger, booked, circuit)
    check(turn)
    route = copy turn.route else continue
    ledger.book(network, route, circuit.demand)
    booked.push(Pair { demand: circuit.demand, working: route.working, backup: route.backup })
    expect ledger.reservations().map(held => held.working + held.spare)
      == model.peak_loads(network, booked)
  }
}

fn expect_safest(turn: Turn) {
  expect not turn.gave_up
  expect turn.route?.shared.size == model.fewest_shared(turn.network, turn.circuit, turn.booked)
  Route { working, backup, shared } = turn.route else return
  expect shared.size == model.shared_count(turn.network, working, backup)
  expect model.fits(turn.network, turn.booked_with(working, backup))
}

// No pair that fits and is as safe has a working path with fewer links. None with the same working
// path needs less spare, or as much and has a quicker backup.
fn expect_no_detour(turn: Turn) {
  Turn { network, circuit, .. } = turn
  route = turn.route else return
  price = price_of(turn, route.working, route.backup)
  paths = model.all_paths(network, circuit)
  for working in paths {
    has_fewer_links = circuit.kept is none and working.links.size < route.working.links.size
    if not has_fewer_links and working != route.working { continue }
    for backup in paths {
      if model.shared_count(network, working, backup) > route.shared.size { continue }
      if not model.fits(network, turn.booked_with(working, backup)) { continue }
      expect not has_fewer_links
      expect price <= price_of(turn, working, backup)
    }
  }
}

fn price_of(turn: Turn, working: Path, backup: Path) -> (Int, Int) {
  units = model.peak_loads(turn.network, turn.booked_with(working, backup)).sum()
  (units, model.delay_of(turn.network, backup))
}

test "no pair of paths that fits beside the circuits before it shares less" (seed: u32) {
  for offset in 0..50 {
    for_each_turn(random_network(Int(seed) + offset), expect_safest)
  }
}

test "nor does one where the hazards are widespread" (seed: u32) {
  for offset in 0..20 {
    for_each_turn(tangled_network(Int(seed) + offset), expect_safest)
  }
}

test "whichever working path is kept, no backup that fits shares less" (seed: u32) {
  for offset in 0..10 {
    network = busy_network(Int(seed) + offset)
    for_each_turn(network, turn => {
      for working in model.all_paths(network, turn.circuit) {
        if not model.fits(network, turn.booked_with(working, backup: working)) { continue }
        circuit = Circuit { ..turn.circuit, kept: Kept { working } }
        on_kept = Turn(network, turn.ledger, turn.booked, circuit)
        expect on_kept.route?.working == working
        expect_safest(on_kept)
      }
    })
  }
}

test "of the safest pairs that fit, it takes the fewest links, then the least spare" (seed: u32) {
  for offset in 0..20 {
    draw = Int(seed) + offset
    drawn = if offset % 2 == 0 { busy_network(draw) } else { tangled_network(draw) }
    for_each_turn(with_any_paths_kept(drawn, draw), expect_no_detour)
  }
}

test "a circuit that's alone gets the safest pair, with no detour" (seed: u32) {
  for offset in 0..300 {
    network = random_network(Int(seed) + offset)
    ledger = Ledger.new(network)
    for circuit in network.circuits {
      turn = Turn(network, ledger, [], circuit)
      expect_safest(turn)
      expect_no_detour(turn)
    }
  }
}

test "while a search's shortages last, no circuit's leaving makes its route safer" (seed: u32) {
  for offset in 0..30 {
    network = busy_network(Int(seed) + offset)
    for_each_turn(network, turn => {
      for Pair { demand, working, backup } in turn.booked {
        var without = copy turn.ledger
        without.release(network, hazards.route_along(network, working, backup), demand)
        if without.still_has_all(turn.shortages, turn.circuit.demand) {
          expect search(network, without, turn.circuit, ample).0?.route.shared.size
            == turn.route?.shared.size
        }
      }
    })
  }
}
