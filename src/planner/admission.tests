import ../fixtures { ample, busy_network, network_of, tangled_network, with_paths_kept }

// Adds the circuits to the end of the network one at a time, and plans it each time.
fn expect_no_status_lost(take network: Network, added: [Circuit], effort: Effort) {
  var before = make_plan(network, effort)
  for circuit in added {
    network.circuits.push(circuit)
    after = make_plan(network, effort)
    for i, route in before.routes {
      expect rank(Status.of(after.routes[i])) >= rank(Status.of(route))
    }

    before = after
  }
}

test "adding a circuit to the end never worsens the status of one above it" (seed: u32) {
  whole = busy_network(seed)
  expect_no_status_lost(cut_short(whole, 0), added: whole.circuits, effort: each(1, ample))
}

test "nor does adding one with no kept path, below some that have them" (seed: u32) {
  whole = busy_network(seed)
  half = whole.circuits.size / 2
  in_service = with_paths_kept(cut_short(whole, half), seed)
  expect_no_status_lost(in_service, added: whole.circuits[half..], effort: each(1, ample))
}

// Few networks have a move that leaves room for a third circuit, so this tries many for each seed.
test "after each admission, a fresh search improves no circuit's status" (seed: u32) {
  for offset in 0..40 {
    network = busy_network(Int(seed) + offset)
    var planner = Planner.new(network, ample)
    for circuit in network.circuits {
      planner.admit(circuit)
      for other in planner.admitted() {
        if planner.is_protected(other) { continue }
        var again = copy planner
        _ = again.reconsider(other)
        expect again.statuses() == planner.statuses()
      }
    }
  }
}

// Both planners start from one plan, so only the effort can make them differ.
test "if more effort would have got a circuit a better status, its reason says so" (seed: u32) {
  for offset in 0..30 {
    draw = Int(seed) + offset
    drawn = if offset < 20 { busy_network(draw) } else { tangled_network(draw) }
    network = if offset % 2 == 0 { drawn } else { with_paths_kept(drawn, seed) }
    var patient = Planner.new(network, ample)
    for id: CircuitId, circuit in network.circuits {
      var hasty = copy patient
      hasty.searcher.effort = 1
      hasty.admit(circuit)
      patient.admit(circuit)
      if rank(hasty.statuses()[Int(id)]) < rank(patient.statuses()[Int(id)]) {
        expect says_gave_up(hasty.obstacles()[id])
      }
    }
  }
}

test "earlier backups are pooled again for a circuit that's short of capacity" {
  network = network_of("""
    site a
    site b
    link quick a b capacity 3 delay 0ms
    link slow a b capacity 3 delay 2ms
    link wide a b capacity 6 delay 0ms
    circuit bank a b demand 3 max-delay 3ms
    circuit clinic a b demand 3 max-delay 2ms
    circuit trader a b demand 3 max-delay 1ms
    """)
  expect statuses_of(network) == [:protected, :protected, :exposed]
}

test "the room that's left by pooling again goes to a circuit that was turned away" {
  network = network_of("""
    site a
    site b
    link west a b capacity 10 delay 5ms
    link fair a b capacity 9 delay 1ms
    link east a b capacity 8 delay 5ms
    link quick a b capacity 11 delay 0ms
    circuit bank a b demand 5 max-delay 11ms
    circuit clinic a b demand 4 max-delay 4ms
    circuit school a b demand 5 max-delay 9ms
    circuit trader a b demand 2 max-delay 3ms
    circuit mill a b demand 5 max-delay 10ms
    circuit shop a b demand 3 max-delay 10ms
    circuit guest a b demand 1 max-delay 4ms
    circuit farm a b demand 5 max-delay 7ms
    circuit studio a b demand 4 max-delay 2ms
    """)
  expect statuses_of(network)[6..] == [:exposed, :unrouted, :unrouted]
}
