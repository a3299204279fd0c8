import ../fixtures {
  ample, bundle_network, busy_network, busy_with_kept, network_of, path_of, with_paths_kept,
}
import ../model { Pair }

// The plan's paths for the circuits above this one, and the kept paths of those below it.
fn pairs_before(network: Network, plan: Plan, at: Size) -> List<Pair> {
  below = Network { ..network, circuits: copy network.circuits[at + 1..] }
  pairs_except(cut_short(network, at), plan, none) + model.kept_pairs(below)
}

fn status_sharing(count: Int?) -> Status {
  if count is none { :unrouted } else if count == 0 { :protected } else { :exposed }
}

fn expect_priority(network: Network, effort: Effort) {
  plan = make_plan(network, effort)
  for id, obstacle in plan.obstacles {
    if effort != ample and says_gave_up(obstacle) { continue }
    fewest =
      model.fewest_shared(network, network.circuits[id], pairs_before(network, plan, Int(id)))
    expect rank(status_sharing(fewest)) <= rank(Status.of(plan.routes[Int(id)]))
  }
}

test "no circuit could have a better status beside the kept paths and those above it" (seed: u32) {
  effort = each(1, ample)
  expect_priority(busy_network(seed), effort)
  expect_priority(busy_with_kept(seed), effort)
  for offset in 0..40 {
    network = bundle_network(Int(seed) + offset)
    expect_priority(if offset % 4 == 0 { with_paths_kept(network, seed) } else { network }, effort)
  }
}

test "a kept working path comes first, but its backup waits for its circuit's turn" {
  network = network_of("""
    site a
    site b
    link main a b capacity 5 delay 1ms
    link other a b capacity 5 delay 2ms
    circuit order a b demand 5 max-delay 2ms
    circuit live a b demand 5 max-delay 2ms
    working live main
    """)
  plan = make_plan(network, ample)
  expect plan.routes[0]?.working == path_of(network, "a other b")
  expect shared_counts(plan) == [1, 1]
}
