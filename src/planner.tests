// Tests of whole plans. Each of the planner's parts has its own too, which use these helpers.
import ./fixtures { ample, busy_network, busy_with_kept, link_id, network_of, random_network }
import ./model { Pair }
import ./report

// How many hazards each circuit's paths share, or none for a circuit that has no paths.
pub fn shared_counts(plan: Plan) -> List<Int?> { plan.routes.map(route => route?.shared.size) }

fn statuses_of(network: Network) -> List<Status> {
  make_plan(network, ample).routes.map(route => Status.of(route))
}

table rank(status: Status) -> Int {
  :protected => 2
  :exposed   => 1
  :unrouted  => 0
}

fn says_gave_up(obstacle: Obstacle) -> Bool {
  [true, false].all(is_routed => report.explanation(obstacle, is_routed).contains("gave up"))
}

// The network as its file would give it, if that ended after `count` circuits.
fn cut_short(network: Network, count: Size) -> Network {
  Network { ..network, circuits: copy network.circuits[..count] }
}

pub fn pairs_except(network: Network, plan: Plan, left_out: Int?) -> List<Pair> {
  var found = List<Pair>()
  for i, circuit in network.circuits {
    if plan.routes[i] is some(Route { working, backup, .. }) and left_out != i {
      found.push(Pair { demand: circuit.demand, working, backup })
    }
  }

  found
}

// ## Capacity

// Only `reserve` has room for a backup, and only for one at a time.
fn two_customers(second_through: Str) -> Network {
  network_of("""
    hazard bridge
    hazard tunnel
    site a
    site b
    link first a b capacity 5 delay 1ms through bridge
    link second a b capacity 5 delay 2ms through {second_through}
    link reserve a b capacity 5 delay 3ms
    circuit bank a b demand 5 max-delay 3ms
    circuit clinic a b demand 5 max-delay 3ms
    """)
}

test "two backups share a link's spare if no hazard calls on both" {
  plan = make_plan(two_customers("tunnel"), ample)
  expect shared_counts(plan) == [0, 0]
  expect plan.reservations.map(held => (held.working, held.spare)) == [(5, 0), (0, 5), (5, 0)]
}

test "when one bridge would call on both backups, the circuit that's listed first is protected" {
  expect shared_counts(make_plan(two_customers("bridge"), ample)) == [0, 2]
}

test "the largest capacities and delays don't overflow" {
  most = Int.max_value()
  network = network_of("""
    site a
    site m
    site b
    link am a m capacity {most} delay 9000000000000ms
    link mb m b capacity {most} delay 9000000000000ms
    link north a b capacity {most} delay 9000000000000ms
    link south a b capacity {most} delay 9000000000000ms
    circuit bank a b demand {most} max-delay 9000000000000ms
    circuit clinic a b demand {most} max-delay 9000000000000ms
    """)
  plan = make_plan(network, ample)
  expect shared_counts(plan) == [0, none]
  expect plan.reservations[Int(link_id(network, "am"))].working == 0
}

fn expect_exact_reservations(network: Network, plan: Plan) {
  routed = pairs_except(network, plan, none)
  expect model.fits(network, routed)
  expect plan.reservations.map(held => held.working + held.spare)
    == model.peak_loads(network, routed)
}

test "at any effort, each link holds just what striking every hazard shows" (seed: u32) {
  network = random_network(seed)
  expect_exact_reservations(network, make_plan(network, effort: each(1, ample)))
}

test "at any effort, kept paths stay, and each link holds what the hazards call for" (seed: u32) {
  network = busy_with_kept(seed)
  plan = make_plan(network, effort: each(1, 2, ample))
  for i, circuit in network.circuits {
    paths = circuit.kept else continue
    expect plan.routes[i]?.working == paths.working
    expect paths.backup is none or plan.routes[i]?.backup == paths.backup
  }

  expect_exact_reservations(network, plan)
}

// ## The safest pair that fits

// Each circuit has the safest pair that fits beside the others and has its kept paths, unless the
// effort is low and its reason says that the search gave up.
pub fn expect_safest_that_fit(network: Network, plan: Plan, effort: Effort) {
  for i, count in shared_counts(plan) {
    if effort != ample and plan.obstacles.get(CircuitId(i)) is some(:effort | :capacity_or_effort) {
      continue
    }

    expect count
      == model.fewest_shared(network, network.circuits[i], pairs_except(network, plan, i))
  }
}

test "no circuit goes without a route, or a safer one, that fits beside the others" (seed: u32) {
  for offset in 0..10 {
    network = random_network(Int(seed) + offset)
    expect_safest_that_fit(network, make_plan(network, ample), ample)
  }
}

test "around kept paths, each circuit gets the safest that fits and that it may use" (seed: u32) {
  for offset in 0..10 {
    network = busy_with_kept(Int(seed) + offset)
    expect_safest_that_fit(network, make_plan(network, ample), ample)
  }
}

// A planner could pass the tests on added circuits by never giving a circuit a second chance.
test "wherever the file ends, what fits is given, or the search says it gave up" (seed: u32) {
  whole = busy_network(seed)
  effort = each(1, ample)
  for count in 1..=whole.circuits.size {
    network = cut_short(whole, count)
    expect_safest_that_fit(network, make_plan(network, effort), effort)
  }
}

// The spare on `quick` is for a cut in `main`. That would cut both of the clinic's paths, so the
// clinic needs the same units only for a cut in `slow`.
test "a backup needs no room for a hazard that it shares" {
  network = network_of("""
    site a
    site m
    site b
    link main a m capacity 5 delay 0ms
    link slow m b capacity 4 delay 3ms
    link quick m b capacity 4 delay 1ms
    link direct a b capacity 4 delay 4ms
    circuit bank a m demand 3 max-delay 6ms
    circuit clinic a b demand 2 max-delay 4ms
    """)
  expect shared_counts(make_plan(network, ample)) == [0, 2]
}

// `direct` would share nothing, but it has no room for a cut in `main`.
test "a backup that would share less but doesn't fit doesn't hide one that does fit" {
  network = network_of("""
    site a
    site m
    site b
    link main a m capacity 3 delay 4ms
    link direct a b capacity 2 delay 2ms
    link thin m b capacity 2 delay 0ms
    link wide m b capacity 7 delay 0ms
    circuit bank m a demand 1 max-delay 13ms
    circuit clinic a b demand 2 max-delay 9ms
    """)
  plan = make_plan(network, ample)
  expect shared_counts(plan) == [0, 2] and plan.obstacles.values() == [:capacity]
}
