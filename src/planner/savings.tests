import ../fixtures { network_of }

// Without the shop, the last sweeps would make room for the trader.
test "the last sweeps win no status that a longer file would lose" {
  network = network_of("""
    site a
    site b
    link north a b capacity 5 delay 0ms
    link south a b capacity 6 delay 0ms
    link slow a b capacity 6 delay 3ms
    circuit bank a b demand 2 max-delay 3ms
    circuit clinic a b demand 3 max-delay 2ms
    circuit trader a b demand 2 max-delay 2ms
    circuit guest a b demand 1 max-delay 3ms
    circuit shop a b demand 4 max-delay 5ms
    """)
  expect statuses_of(cut_short(network, 4)) == statuses_of(network)[..4]
}
