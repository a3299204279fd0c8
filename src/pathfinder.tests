import random
import ./fixtures { network_of, path_of, random_network, site_id }
import ./model
import ./network { Circuit }

test "a dearer start is kept if only it leaves time for the cheap end" {
  network = network_of("""
    site a
    site m
    site b
    link slow-start a m capacity 1 delay 3ms
    link fast-start a m capacity 2 delay 1ms
    link slow-end m b capacity 1 delay 3ms
    link fast-end m b capacity 9 delay 1ms
    """)
  atlas = Atlas.new(network)
  trip = atlas.trip(site_id(network, "a"), site_id(network, "b"), max_delay: 4_000_000)
  expect trip.cheapest(exit => Price { units: network.links[exit.link].capacity })
    == path_of(network, "a fast-start m slow-end b")
}

fn rank(network: Network, prices: SideTable<LinkId, Price?>, path: Path) -> (Int, Int, Int)? {
  var risks = 0, units = 0
  for link in path.links {
    price = try prices[link]
    risks += price.risks
    units += price.units
  }

  (risks, units, model.delay_of(network, path))
}

test "finds the best of all paths" (seed: u32) {
  network = random_network(seed)
  var rng = random.new(seed)
  prices = SideTable<LinkId, Price?>.filled_by(network.links, _ => {
    if rng.chance(0.1) { none } else { Price { risks: rng.below(2), units: rng.below(4) } }
  })

  atlas = Atlas.new(network)
  for circuit in network.circuits {
    paths = model.all_paths(network, circuit)
    best = paths.filter_map(path => rank(network, prices, path)).min()
    trip = atlas.trip(circuit.from, circuit.to, circuit.max_delay.units)
    if trip.cheapest(exit => prices[exit.link]) is some(path) {
      expect paths.has(path) and rank(network, prices, path) == best
    } else {
      expect best is none
    }
  }
}

test "finds the shortest and the quickest of all open paths, with a limit or none" (seed: u32) {
  network = random_network(seed)
  var rng = random.new(seed)
  is_open = SideTable<LinkId, Bool>.filled_by(network.links, _ => rng.chance(0.8))
  atlas = Atlas.new(network)
  for circuit in network.circuits {
    paths = model.all_paths(network, circuit).filter(path => path.links.all(link => is_open[link]))
    trip = atlas.trip(circuit.from, circuit.to, circuit.max_delay.units)
    expect trip
        .shortest(exit => is_open[exit.link])
        .map(path => (path.links.size, model.delay_of(network, path)))
      == paths.map(path => (path.links.size, model.delay_of(network, path))).min()
    expect trip.quickest(exit => is_open[exit.link]).map(path => model.delay_of(network, path))
      == paths.map(path => model.delay_of(network, path)).min()

    slow_paths = model.all_paths(network, Circuit { ..circuit, max_delay: 1000 })
    expect (atlas.trip(circuit.from, circuit.to, none).quickest(exit => is_open[exit.link])
        is not none)
      == slow_paths.any(path => path.links.all(link => is_open[link]))
  }
}
