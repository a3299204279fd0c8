import ./fixtures { hazard_id, network_of, path_of }

const crossing = """
  hazard bridge
  hazard tower
  site a in tower
  site b
  site m in bridge
  link north a b capacity 10 delay 3ms through bridge
  link south a b capacity 10 delay 3ms
  link slow a b capacity 10 delay 3.000001ms
  link am a m capacity 10 delay 0ms
  link am2 a m capacity 10 delay 0ms
  link mb m b capacity 10 delay 1ms
  circuit bank a b demand 4 max-delay 3ms
  """

fn route_of(network: Network, working: Str, backup: Str, shared: Str = "") -> Route {
  Route {
    working: path_of(network, working),
    backup: path_of(network, backup),
    shared: shared.words().map(name => hazard_id(network, name)),
  }
}

fn accepts(working: Str, backup: Str, shared: Str = "") -> Bool {
  network = network_of(crossing)
  routes: List<Route?> = [route_of(network, working, backup, shared)]
  has_sound_routes(network, Plan { routes, reservations: [] })
}

test "two paths may share the hazards at their ends" { expect accepts("a north b", "a south b") }

test "a hazard is shared whether it's met on a link or at a site" {
  expect not accepts("a north b", "a am m mb b")
  expect accepts("a north b", "a am m mb b", shared: "bridge")
}

test "a shared site or link has to be listed, and nothing else may be" {
  expect accepts("a am m mb b", "a am2 m mb b", shared: "bridge m mb")
  expect not accepts("a am m mb b", "a am2 m mb b", shared: each("bridge m", "bridge mb"))
  expect not accepts("a north b", "a south b", shared: each("bridge", "tower"))
}

test "a shared hazard is listed only once, since the count says how safe a route is" {
  expect not accepts("a north b", "a am m mb b", shared: "bridge bridge")
}

test "neither path may be late, broken, looped or between other sites" {
  wrong = each("a slow b", "a mb b", "a am m am2 a north b", "a am m", "b north a", "a", "")
  expect not accepts("a south b", wrong) and not accepts(wrong, "a south b")
}

test "a plan has an entry for each circuit" {
  network = network_of(crossing)
  expect has_sound_routes(network, Plan { routes: [none], reservations: [] })
  expect not has_sound_routes(network, Plan { routes: [], reservations: [] })
}

fn accepts_kept(lines: Str, working: Str, backup: Str) -> Bool {
  network = network_of("{crossing}\n{lines}")
  routes: List<Route?> = [route_of(network, "a {working} b", "a {backup} b")]
  keeps_every_path(network, Plan { routes, reservations: [] })
}

test "a plan has every kept path, in its own role" {
  both = "working bank north\nbackup bank south"
  expect accepts_kept(both, "north", "south")
  expect not accepts_kept(both, "north", each("north", "am m mb"))
  expect not accepts_kept(both, "south", "north")
  expect accepts_kept("working bank north", "north", each("north", "south"))
  expect not accepts_kept("working bank north", "south", "north")

  network = network_of("{crossing}\nworking bank north")
  idle = network.links.map(_ => Reservation { working: 0, spare: 0, worst: none })
  expect not is_sound(network, Plan { routes: [none], reservations: idle })
}

// Two circuits whose backups meet on `reserve`. The bridge takes out both of their working paths
// only if `second` passes through it.
fn accepts_reserve(second_through: Str, capacity: Int, spare: Int, worst: Str?) -> Bool {
  network = network_of("""
    hazard bridge
    hazard tunnel
    site a
    site b
    link first a b capacity 4 delay 1ms through bridge
    link second a b capacity 3 delay 1ms through {second_through}
    link reserve a b capacity {capacity} delay 1ms
    circuit bank a b demand 4 max-delay 1ms
    circuit clinic a b demand 3 max-delay 1ms
    """)
  is_sound(network, Plan {
    routes: [
      route_of(network, "a first b", "a reserve b"),
      route_of(network, "a second b", "a reserve b"),
    ],
    reservations: [
      Reservation { working: 4, spare: 0, worst: none },
      Reservation { working: 3, spare: 0, worst: none },
      Reservation { working: 0, spare, worst: worst.map(name => hazard_id(network, name)) },
    ],
  })
}

test "backups share spare only if no hazard calls on both" {
  expect accepts_reserve("tunnel", capacity: 4, spare: 4, worst: "bridge")
  expect accepts_reserve("bridge", capacity: 7, spare: 7, worst: "bridge")
  expect not accepts_reserve("bridge", capacity: 7, spare: 4, worst: "first")
  expect not accepts_reserve("bridge", capacity: 7, spare: 0, worst: none)
}

test "spare has to fit its link, and can't be more than one hazard needs" {
  expect not accepts_reserve("bridge", capacity: 6, spare: 7, worst: "bridge")
  expect not accepts_reserve("tunnel", capacity: 7, spare: 7, worst: "bridge")
}
