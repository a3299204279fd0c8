import ./fixtures { busy_network, network_of, with_any_paths_kept }
import ./model
import ./report

test "a link is overfull just when striking every hazard shows that it is" (seed: u32) {
  network = with_any_paths_kept(busy_network(seed), seed)
  var expected = List<(LinkId, i128)>()
  for i, peak in model.peak_loads(network, model.kept_pairs(network)) {
    if peak > network.links[i].capacity { expected.push((LinkId(i), peak)) }
  }

  expect overloads(network).map(overload => (overload.link, overload.units())) == expected
}

fn messages(text: Str) -> List<Text> {
  network = network_of(text)
  overloads(network).map(overload => report.overload_text(network, overload))
}

test "each overfull link is given with just the circuits that its units are for" {
  expect messages("""
    hazard bridge
    site a
    site b
    link north a b capacity 3 delay 1ms through bridge
    link south a b capacity 3 delay 1ms through bridge
    link east a b capacity 9 delay 1ms
    link ferry a b capacity 8 delay 1ms
    circuit bank a b demand 4 max-delay 1ms
    circuit clinic a b demand 5 max-delay 1ms
    circuit shop a b demand 3 max-delay 1ms
    circuit mill a b demand 2 max-delay 1ms
    circuit order a b demand 9 max-delay 1ms
    working mill ferry
    working shop south
    backup shop ferry
    working clinic east
    backup clinic ferry
    working bank north
    backup bank ferry
    """)
    == [
      "link north has capacity 3, but kept paths need 4: 4 working (bank)",
      "link ferry has capacity 8, but kept paths need 9: 2 working (mill) and 7 spare, sized for bridge (bank, shop)",
    ]
}

test "the largest demands don't overflow" {
  most = Int.max_value()
  twice = "18446744073709551614"
  expect messages("""
    site a
    site b
    link north a b capacity {most} delay 1ms
    link south a b capacity {most} delay 1ms
    circuit bank a b demand {most} max-delay 1ms
    circuit shop a b demand {most} max-delay 1ms
    working bank north
    backup bank south
    working shop north
    backup shop south
    """)
    == [
      "link north has capacity {most}, but kept paths need {twice}: {twice} working (bank, shop)",
      "link south has capacity {most}, but kept paths need {twice}: {twice} spare, sized for link north (bank, shop)",
    ]
}
