import ../fixtures { ample, bundle_network, network_of }
import ../model { Pair }

// Only `quick` and `fair` are in time for the trader, and the bank would take both.
fn trader_after_bank(bank_max_delay: Str) -> Network {
  network_of("""
    site a
    site b
    link quick a b capacity 5 delay 1ms
    link fair a b capacity 5 delay 2ms
    link slow a b capacity 5 delay 5ms
    circuit bank a b demand 5 max-delay {bank_max_delay}
    circuit trader a b demand 5 max-delay 2ms
    """)
}

test "an earlier circuit moves aside if it stays as safe" {
  expect shared_counts(make_plan(trader_after_bank("5ms"), ample)) == [0, 0]
}

test "an earlier circuit doesn't give up its protection for a later one" {
  expect shared_counts(make_plan(trader_after_bank("2ms"), ample)) == [0, none]
}

// The bank's backup would take `quick`, which is the only link that's in time for the trader.
fn trader_after_live_bank(kept_lines: Str) -> Network {
  network_of("""
    site a
    site b
    link main a b capacity 5 delay 3ms
    link quick a b capacity 5 delay 1ms
    link slow a b capacity 5 delay 5ms
    circuit bank a b demand 5 max-delay 5ms
    circuit trader a b demand 5 max-delay 1ms
    {kept_lines}
    """)
}

test "a planned backup moves aside for a later circuit, and a kept path doesn't" {
  expect statuses_of(trader_after_live_bank("working bank main")) == [:protected, :exposed]
  lines = each("working bank quick", "working bank main\nbackup bank quick")
  expect statuses_of(trader_after_live_bank(lines)) == [:protected, :unrouted]
}

test "an earlier circuit moves aside for the backup of a kept working path" {
  network = network_of("""
    site a
    site b
    link main a b capacity 5 delay 1ms
    link quick a b capacity 5 delay 2ms
    link slow a b capacity 5 delay 5ms
    link slower a b capacity 5 delay 6ms
    circuit bank a b demand 5 max-delay 6ms
    circuit trader a b demand 5 max-delay 2ms
    working trader main
    """)
  expect statuses_of(network) == [:protected, :protected]
}

test "a circuit that others make room for gets the backup with the least new spare" (seed: u32) {
  for offset in 0..40 {
    network = bundle_network(Int(seed) + offset)
    var planner = Planner.new(network, ample)
    for circuit in network.circuits {
      id = planner.enroll(circuit)
      _ = planner.reconsider(id)
      if not planner.make_room(id) { continue }

      route = planner.placements[id].route else panic("it has just been given a route")
      plan = Plan { routes: planner.routes(), reservations: [] }
      others = pairs_except(planner.network, plan, Int(id))
      for backup in model.all_paths(network, circuit) {
        pairs = others + [Pair { demand: circuit.demand, working: route.working, backup }]
        if model.shared_count(network, route.working, backup) <= route.shared.size
            and model.fits(network, pairs) {
          expect model.peak_loads(network, pairs).sum()
            >= planner.ledger.reservations().sum(held => held.working + held.spare)
        }
      }
    }
  }
}
