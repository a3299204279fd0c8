import ./fixtures { hazard_id, link_id, network_of, path_of }

const river = """
  hazard bridge
  hazard flood
  site a in flood
  site b
  site c
  link first a b capacity 10 delay 1ms through bridge flood
  link second a b capacity 10 delay 1ms through bridge flood
  link third a b capacity 10 delay 1ms through flood
  link reserve a b capacity 9 delay 1ms
  link spur b c capacity 10 delay 1ms
  """

// A route from a to b over one link, with `reserve` as its backup.
fn over(network: Network, link: Str) -> Route {
  hazards.route_along(network, path_of(network, "a {link} b"), path_of(network, "a reserve b"))
}

fn held_on(network: Network, ledger: Ledger, link: Str) -> Reservation {
  ledger.reservations()[Int(link_id(network, link))]
}

test "backups add up only for a hazard that calls on both" {
  network = network_of(river)
  var ledger = Ledger.new(network)
  ledger.book(network, over(network, "first"), 4)

  // The flood cuts both links, but it takes out site a too, so it moves nothing.
  ledger.book(network, over(network, "third"), 5)
  expect held_on(network, ledger, "reserve")
    == Reservation { working: 0, spare: 5, worst: hazard_id(network, "third") }

  ledger.book(network, over(network, "second"), 3)
  expect held_on(network, ledger, "reserve")
    == Reservation { working: 0, spare: 7, worst: hazard_id(network, "bridge") }
  expect ledger.free(link_id(network, "reserve")) == 2
    and ledger.free(link_id(network, "first")) == 6
}

test "a backup pays only for the spare that isn't there already" {
  network = network_of(river)
  var ledger = Ledger.new(network)
  ledger.book(network, over(network, "first"), 4)
  reserve = link_id(network, "reserve")
  (bridge, third) = (hazard_id(network, "bridge"), hazard_id(network, "third"))
  expect ledger.extra_spare(reserve, 3, [third]) == 0
  expect ledger.extra_spare(reserve, 9, [third]) == 5
  expect ledger.extra_spare(reserve, 5, [third, bridge]) == 5
  expect ledger.extra_spare(reserve, 6, [third, bridge]) is none
}

test "a link that both paths cross holds no spare for that circuit" {
  network = network_of(river)
  var ledger = Ledger.new(network)
  working = path_of(network, "a first b spur c")
  ledger.book(
    network,
    hazards.route_along(network, working, path_of(network, "a reserve b spur c")),
    6,
  )
  expect held_on(network, ledger, "spur") == Reservation { working: 6, spare: 0, worst: none }
}

test "releasing a route leaves what the others would hold alone" {
  network = network_of(river)
  other = over(network, each("second", "third"))
  var ledger = Ledger.new(network), alone = Ledger.new(network)
  ledger.book(network, over(network, "first"), 4)
  ledger.book(network, other, 3)
  ledger.release(network, over(network, "first"), 4)
  alone.book(network, other, 3)
  expect ledger == alone
}

test "a look without one route sees what the others would hold alone, and changes nothing" {
  network = network_of(river)
  var ledger = Ledger.new(network)
  ledger.book(network, over(network, each("second", "third")), 3)
  alone = copy ledger
  ledger.book(network, over(network, "first"), 4)
  both = copy ledger
  expect ledger.without(network, over(network, "first"), 4, others => others == alone)
  expect ledger.without(network, none, 4, others => others == both)
  expect ledger == both
}
