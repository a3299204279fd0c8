import ../fixtures { ample, network_of, random_network }

test "no move leaves a circuit less safe, and a failed one changes nothing" (seed: u32) {
  network = random_network(seed)
  var planner = Planner.new(network, effort: each(1, ample))
  for circuit in network.circuits { _ = planner.enroll(circuit) }
  for _ in 0..2 {
    for id: CircuitId, _ in network.circuits {
      before = (planner.routes(), planner.ledger.reservations())
      has_moved = planner.reconsider(id) or planner.make_room(id)
      expect has_moved or (planner.routes(), planner.ledger.reservations()) == before
      for i, route in before.0 {
        expect route is none or (route is some(had) and not had.is_safer_than(planner.routes()[i]))
      }
    }
  }
}

test "an early backup moves to where a later one already holds spare" {
  network = network_of("""
    hazard bridge
    site a
    site b
    link first a b capacity 5 delay 1ms
    link second a b capacity 5 delay 2ms through bridge
    link near a b capacity 5 delay 2ms through bridge
    link far a b capacity 5 delay 3ms
    circuit bank a b demand 5 max-delay 3ms
    circuit clinic a b demand 5 max-delay 3ms
    """)
  plan = make_plan(network, ample)
  expect shared_counts(plan) == [0, 0]
  expect plan.reservations.map(held => held.spare) == [0, 0, 0, 5]
}

test "the room that's left by a move for a later circuit goes to an earlier one" {
  network = network_of("""
    site a
    site b
    link thin a b capacity 1 delay 1ms
    link slow a b capacity 3 delay 4ms
    link wide a b capacity 3 delay 2ms
    link narrow a b capacity 2 delay 2ms
    circuit bank a b demand 3 max-delay 5ms
    circuit trader a b demand 2 max-delay 2ms
    circuit guest a b demand 1 max-delay 2ms
    """)
  expect statuses_of(cut_short(network, 2)) == [:protected, :exposed]
  expect statuses_of(network) == [:protected, :protected, :protected]
}

// The mill has room only in the second round of `settle`. Few drawn networks need one.
test "a circuit that moves into freed room can free more for one above it" {
  network = network_of("""
    site a
    site b
    link north a b capacity 6 delay 1ms
    link south a b capacity 5 delay 1ms
    link wide a b capacity 10 delay 2ms
    link slow a b capacity 5 delay 4ms
    link east a b capacity 5 delay 1ms
    circuit bank a b demand 4 max-delay 4ms
    circuit clinic a b demand 5 max-delay 5ms
    circuit school a b demand 5 max-delay 5ms
    circuit shop a b demand 2 max-delay 3ms
    circuit mill a b demand 5 max-delay 3ms
    circuit guest a b demand 1 max-delay 2ms
    circuit trader a b demand 2 max-delay 1ms
    """)
  expect statuses_of(network)
    == [:protected, :protected, :protected, :protected, :exposed, :protected, :protected]
}

test "a circuit is searched for again only when there's enough room where it was turned away" {
  network = network_of("""
    site a
    site b
    site c
    link ab a b capacity 5 delay 1ms
    link bc b c capacity 5 delay 1ms
    circuit small a b demand 1 max-delay 1ms
    circuit large a b demand 4 max-delay 1ms
    circuit elsewhere b c demand 5 max-delay 1ms
    circuit trader a b demand 3 max-delay 1ms
    """)
  var planner = Planner.new(network, ample)
  for circuit in network.circuits { planner.admit(circuit) }
  (leaving, is_enough) = each((0, false), (1, true), (2, false))
  planner.assign(CircuitId(leaving), none)
  expect planner.has_new_room(CircuitId(3)) == is_enough
}

test "a circuit's own route doesn't hide the room that it could move to" {
  network = network_of("""
    site a
    site b
    site c
    link ca-1 c a capacity 6 delay 2ms
    link ab-1 a b capacity 9 delay 4ms
    link ca-2 c a capacity 5 delay 3ms
    link bc b c capacity 3 delay 2ms
    link ab-2 a b capacity 5 delay 2ms
    link ca-3 c a capacity 9 delay 2ms
    circuit bank a b demand 2 max-delay 5ms
    circuit clinic c a demand 4 max-delay 4ms
    circuit trader c b demand 5 max-delay 5ms
    circuit guest c b demand 5 max-delay 8ms
    """)
  expect statuses_of(network) == [:protected, :protected, :exposed, :exposed]
}
