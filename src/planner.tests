import ./fixtures { link_id, network_of, random_network }
import ./model { Pair }

const ample: Effort = 10_000

// How many hazards each circuit's paths share, or none for a circuit that has no paths.
fn shared_counts(plan: Plan) -> List<Int?> { plan.routes.map(route => route?.shared.size) }

// Only `reserve` has room for a backup, and only for one at a time.
fn two_customers(second_through: Str) -> Network {
  network_of("""
    hazard bridge
    hazard tunnel
    site a
    site b
    link first a b capacity 5 delay 1ms through bridge
    link second a b capacity 5 delay 2ms through {second_through}
    link reserve a b capacity 5 delay 3ms
    circuit bank a b demand 5 max-delay 3ms
    circuit clinic a b demand 5 max-delay 3ms
    """)
}

test "two backups share a link's spare if no hazard calls on both" {
  plan = make_plan(two_customers("tunnel"), ample)
  expect shared_counts(plan) == [0, 0]
  expect plan.reservations.map(held => (held.working, held.spare)) == [(5, 0), (0, 5), (5, 0)]
}

test "when one bridge would call on both backups, the circuit that's listed first is protected" {
  expect shared_counts(make_plan(two_customers("bridge"), ample)) == [0, 2]
}

test "the largest capacities and delays don't overflow" {
  most = Int.max_value()
  network = network_of("""
    site a
    site m
    site b
    link am a m capacity {most} delay 9000000000000ms
    link mb m b capacity {most} delay 9000000000000ms
    link north a b capacity {most} delay 9000000000000ms
    link south a b capacity {most} delay 9000000000000ms
    circuit bank a b demand {most} max-delay 9000000000000ms
    circuit clinic a b demand {most} max-delay 9000000000000ms
    """)
  plan = make_plan(network, ample)
  expect shared_counts(plan) == [0, none]
  expect plan.reservations[Int(link_id(network, "am"))].working == 0
}

fn pairs_except(network: Network, plan: Plan, left_out: Int?) -> List<Pair> {
  var found = List<Pair>()
  for i, circuit in network.circuits {
    if plan.routes[i] is some(Route { working, backup, .. }) and left_out != i {
      found.push(Pair { demand: circuit.demand, working, backup })
    }
  }

  found
}

test "at any effort, each link holds just what striking every hazard shows" (seed: u32) {
  network = random_network(seed)
  plan = make_plan(network, effort: each(1, ample))
  routed = pairs_except(network, plan, none)
  expect model.fits(network, routed)
  expect plan.reservations.map(held => held.working + held.spare)
    == model.peak_loads(network, routed)
}

test "no circuit goes without a route or protection that fits beside the others" (seed: u32) {
  network = random_network(seed)
  plan = make_plan(network, ample)
  for i, count in shared_counts(plan) {
    fewest = model.fewest_shared(network, network.circuits[i], pairs_except(network, plan, i))
    expect (count is none) == (fewest is none) and (count == 0) == (fewest == 0)
  }
}
