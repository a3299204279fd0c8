import ./fixtures {
  ample, busy_network, hazard_id, network_of, path_of, random_network, tangled_network, trap_file,
  with_any_paths_kept,
}
import ./ledger { Ledger }
import ./model { Pair }
import ./network { Circuit, Kept, Network, Units }
import ./pathfinder { Atlas }

fn find(network: Network, ledger: Ledger, circuit: Circuit, effort: Effort = ample) -> Finding? {
  atlas = Atlas.new(network)
  trip = atlas.trip(circuit.from, circuit.to, circuit.max_delay.units)
  var scout = Scout(Request { network, ledger, trip, demand: circuit.demand })
  find_route(edit scout, effort, fixed_working: circuit.kept?.working)
}

fn find_first(network: Network, effort: Effort = ample) -> Finding {
  find(network, Ledger.new(network), network.circuits[0], effort) else panic("there's a path")
}

test "gives up the best working path if it leaves no backup" {
  network = network_of(trap_file())
  finding = find_first(network)
  expect finding.route.is_protected() and not finding.gave_up
  expect finding.route.working != path_of(network, "a quick b")
}

test "says when its effort ran out, and keeps the best pair that it saw" {
  network = network_of(trap_file())
  finding = find_first(network, effort: 1)
  expect finding.gave_up and finding.route.shared.size == 1
}

test "a site with one link still gets a backup for the rest of the way" {
  network = network_of("""
    site a
    site m
    site b
    link spur a m capacity 1 delay 1ms
    link north m b capacity 1 delay 1ms
    link south m b capacity 1 delay 2ms
    circuit bank a b demand 1 max-delay 3ms
    """)
  expect find_first(network).route == Route {
    working: path_of(network, "a spur m north b"),
    backup: path_of(network, "a spur m south b"),
    shared: [hazard_id(network, "spur"), hazard_id(network, "m")],
  }
}

fn expect_safest_pairs(network: Network) {
  var ledger = Ledger.new(network), booked = List<Pair>()
  for circuit in network.circuits {
    fewest = model.fewest_shared(network, circuit, booked)
    Finding { route, gave_up } = find(network, ledger, circuit) else {
      expect fewest is none
      continue
    }

    expect not gave_up and route.shared.size == fewest
    expect route.shared.size == model.shared_count(network, route.working, route.backup)
    ledger.book(network, route, circuit.demand)
    booked.push(Pair { demand: circuit.demand, working: route.working, backup: route.backup })
    expect model.fits(network, booked)
    expect ledger.reservations().map(held => held.working + held.spare)
      == model.peak_loads(network, booked)
  }
}

test "no pair of paths that fits beside the circuits before it shares less" (seed: u32) {
  for offset in 0..50 { expect_safest_pairs(random_network(Int(seed) + offset)) }
}

test "nor does one where the hazards are widespread" (seed: u32) {
  for offset in 0..20 { expect_safest_pairs(tangled_network(Int(seed) + offset)) }
}

// There's a link for each way of missing two of the eight carriers, so any two share at least four.
fn leased_lines() -> Network {
  var text = "site a\nsite b\n"
  for i in 0..8 { text.add("hazard c{i}\n") }
  for one in 0..8 {
    for other in 0..one {
      text.add("link l{one}{other} a b capacity 1 delay 1ms through")
      for i in 0..8 {
        if i != one and i != other { text.add(" c{i}") }
      }

      text.add("\n")
    }
  }

  network_of("{text}circuit bank a b demand 1 max-delay 1ms")
}

test "what one try has shown about widespread hazards costs no second try" {
  finding = find_first(leased_lines(), effort: 200)
  expect finding.route.shared.size == 4 and not finding.gave_up
}

test "a kept working path stays, even if it leaves no backup that shares nothing" {
  network = network_of("{trap_file()}\nworking bank quick")
  finding = find_first(network)
  expect finding.route.working == path_of(network, "a quick b")
  expect finding.route.shared.size == 1 and not finding.gave_up
}

test "whichever working path is kept, no backup that fits shares less" (seed: u32) {
  for offset in 0..10 {
    network = busy_network(Int(seed) + offset)
    var ledger = Ledger.new(network), booked = List<Pair>()
    for order in network.circuits {
      for working in model.all_paths(network, order) {
        circuit = Circuit { ..order, kept: Kept { working } }
        fewest = model.fewest_shared(network, circuit, booked) else continue
        Finding { route, gave_up } = find(network, ledger, circuit) else panic("the path fits")
        expect not gave_up and route.working == working and route.shared.size == fewest
        expect model.fits(
          network,
          booked + [Pair { demand: order.demand, working, backup: route.backup }],
        )
      }

      route = find(network, ledger, order)?.route else continue
      ledger.book(network, route, order.demand)
      booked.push(Pair { demand: order.demand, working: route.working, backup: route.backup })
    }
  }
}

test "on an empty network, no pair of paths shares less" (seed: u32) {
  network = random_network(seed)
  for circuit in network.circuits {
    expect find(network, Ledger.new(network), circuit).map(finding => finding.route.shared.size)
      == model.fewest_shared(network, circuit, [])
  }
}

fn is_shorter(network: Network, one: Path, other: Path) -> Bool {
  (one.links.size, model.delay_of(network, one))
    < (other.links.size, model.delay_of(network, other))
}

fn would_protect(network: Network, circuit: Circuit, working: Path, backup: Path) -> Bool {
  model.shared_count(network, working, backup) == 0
    and model.fits(network, [Pair { demand: circuit.demand, working, backup }])
}

// The working path has the fewest links. The backup then does too, which here means the least
// spare, and is the quickest of those.
test "on an empty network, a protected circuit's paths are as short as they can be" (seed: u32) {
  for offset in 0..200 {
    network = random_network(Int(seed) + offset)
    for circuit in network.circuits {
      route = find(network, Ledger.new(network), circuit)?.route else continue
      if not route.is_protected() { continue }
      paths = model.all_paths(network, circuit)
      for path in paths {
        if path.links.size < route.working.links.size {
          expect not paths.any(backup => would_protect(network, circuit, path, backup))
        }

        if is_shorter(network, path, route.backup) {
          expect not would_protect(network, circuit, route.working, path)
        }
      }
    }
  }
}

fn units_reserved(network: Network, pairs: [Pair]) -> Int { model.peak_loads(network, pairs).sum() }

// No pair that fits and is as safe has a working path with fewer links. None with the same working
// path needs less spare, or as much and has a quicker backup.
fn expect_no_detour(network: Network, circuit: Circuit, route: Route, booked: [Pair]) {
  chosen = Pair { demand: circuit.demand, working: route.working, backup: route.backup }
  price = (units_reserved(network, booked + [chosen]), model.delay_of(network, route.backup))
  paths = model.all_paths(network, circuit)
  for working in paths {
    has_fewer_links = circuit.kept is none and working.links.size < route.working.links.size
    if not has_fewer_links and working != route.working { continue }
    for backup in paths {
      if model.shared_count(network, working, backup) > route.shared.size { continue }
      pairs = booked + [Pair { demand: circuit.demand, working, backup }]
      if not model.fits(network, pairs) { continue }
      expect not has_fewer_links
      expect price <= (units_reserved(network, pairs), model.delay_of(network, backup))
    }
  }
}

test "of the safest pairs that fit, it takes the fewest links, then the least spare" (seed: u32) {
  for offset in 0..20 {
    draw = Int(seed) + offset
    drawn = if offset % 2 == 0 { busy_network(draw) } else { tangled_network(draw) }
    network = with_any_paths_kept(drawn, draw)
    var ledger = Ledger.new(network), booked = List<Pair>()
    for circuit in network.circuits {
      if circuit.kept is some(kept)
          and kept.working.links.any(link => ledger.free(link) < circuit.demand) {
        continue
      }

      route = find(network, ledger, circuit)?.route else continue
      expect_no_detour(network, circuit, route, booked)
      ledger.book(network, route, circuit.demand)
      booked.push(Pair { demand: circuit.demand, working: route.working, backup: route.backup })
    }
  }
}

test "while a search's shortages last, no circuit's leaving makes its route safer" (seed: u32) {
  for offset in 0..10 {
    network = busy_network(Int(seed) + offset)
    atlas = Atlas.new(network)
    var ledger = Ledger.new(network), booked = List<(Route, Units)>()
    for circuit in network.circuits {
      trip = atlas.trip(circuit.from, circuit.to, circuit.max_delay.units)
      var scout = Scout(Request { network, ledger, trip, demand: circuit.demand })
      route = find_route(edit scout, ample)?.route
      for (other, demand) in booked {
        var without = copy ledger
        without.release(network, other, demand)
        if without.still_has_all(scout.shortages, circuit.demand) {
          expect find(network, without, circuit)?.route.shared.size == route?.shared.size
        }
      }

      if route is some(found) {
        ledger.book(network, found, circuit.demand)
        booked.push((found, circuit.demand))
      }
    }
  }
}
