import ./fixtures { ample, busy_network, busy_with_kept, network_of, random_network, trap_file }
import ./model
import ./network { CircuitId, Kept, Link }
import ./plan { Plan }
import ./planner { expect_safest_that_fit, make_plan, pairs_except, shared_counts }
import ./report

// ## Against a search of all paths

fn could_share_less(network: Network, circuit: Circuit, count: Int?) -> Bool {
  paths = model.all_paths(network, circuit)
  paths.any(one => paths.any(other => {
    if count is some(now) { model.shared_count(network, one, other) < now } else { true }
  }))
}

// Whether larger links would give a kept working path a safer backup.
fn would_upgrade_help(network: Network, circuit: Circuit, count: Int?) -> Bool {
  upgraded = Network { ..network, links: network.links.map(link => Link { ..link, capacity: 99 }) }
  working = circuit.kept?.working else panic("the circuit keeps a working path")
  model.fewest_shared(upgraded, Circuit { ..circuit, kept: Kept { working } }, []) != count
}

// The first reason that's true of a circuit, or none if it's protected.
fn true_reason(network: Network, plan: Plan, at: Size) -> Obstacle? {
  (circuit, count) = (network.circuits[at], shared_counts(plan)[at])
  if count == 0 { return none }

  if circuit.kept is some(paths) {
    others = pairs_except(network, plan, at)
    with_any_backup = Circuit { ..circuit, kept: Kept { working: paths.working } }
    with_any_pair = Circuit { ..circuit, kept: none }
    if circuit.keeps_backup() and model.fewest_shared(network, with_any_backup, others) != count {
      return :kept_backup
    }

    if model.fewest_shared(network, with_any_pair, others) != count { return :kept_working }
  }

  if could_share_less(network, circuit, count) {
    if circuit.kept is none or would_upgrade_help(network, circuit, count) {
      :capacity
    } else {
      :kept_working_and_capacity
    }
  } else if could_share_less(network, Circuit { ..circuit, max_delay: 1000 }, count) {
    :delay
  } else {
    :layout
  }
}

fn expect_true_reasons(network: Network, effort: Effort) {
  plan = make_plan(network, effort)
  for i, count in shared_counts(plan) {
    given = plan.obstacles.get(CircuitId(i))
    if effort != ample and count != 0 and given is some(:effort | :capacity_or_effort) {
      expect given == :effort or could_share_less(network, network.circuits[i], count)
    } else {
      expect given == true_reason(network, plan, i)
    }
  }

  // Nor does a reason explain away a safer route that the circuit could have had.
  expect_safest_that_fit(network, plan, effort)
}

test "each reason is the first that's true, or says that a search gave up" (seed: u32) {
  expect_true_reasons(random_network(seed), effort: each(1, ample))
}

test "so is each reason where paths are kept" (seed: u32) {
  effort = each(1, 2, ample)
  for offset in 0..5 {
    expect_true_reasons(busy_with_kept(Int(seed) + offset), effort)
  }
}

// Whichever path it worked on, it would have a backup that shares nothing. So with capacity set
// aside, even one try is enough to protect it.
fn is_easy_to_protect(network: Network, circuit: Circuit) -> Bool {
  paths = model.all_paths(network, circuit)
  not paths.is_empty()
    and paths.all(one => paths.any(other => model.shared_count(network, one, other) == 0))
}

test "at any effort, the reason names capacity if that's plainly in the way" (seed: u32) {
  network = busy_network(seed)
  plan = make_plan(network, effort: each(1, 2, ample))
  for id, obstacle in plan.obstacles {
    (circuit, count) = (network.circuits[id], shared_counts(plan)[Int(id)])
    names_capacity = report.explanation(obstacle, is_routed: count is not none).contains("capacity")
    if is_easy_to_protect(network, circuit) { expect names_capacity }
    if names_capacity { expect could_share_less(network, circuit, count) }
  }
}

test "a reason names just capacity only if an upgrade helps the kept working path" (seed: u32) {
  effort = each(1, ample)
  for offset in 0..10 {
    network = busy_with_kept(Int(seed) + offset)
    plan = make_plan(network, effort)
    for id, given in plan.obstacles {
      circuit = network.circuits[id]
      if given == :capacity and circuit.kept is not none {
        expect would_upgrade_help(network, circuit, shared_counts(plan)[Int(id)])
      }
    }
  }
}

// ## Searches that give up

test "a search that gave up is never passed off as a fact about the network" {
  network = network_of(trap_file())
  expect make_plan(network, effort: 1).obstacles.values() == [:effort]
  expect make_plan(network, ample).obstacles.is_empty()
}

// The search that ignores the delay limit is the one that gives up here.
test "the layout isn't blamed when a search for slower paths gave up" {
  network = network_of(trap_file(under_delay: "3ms"))
  expect make_plan(network, effort: 1).obstacles.values() == [:effort]
  expect make_plan(network, ample).obstacles.values() == [:delay]
}

test "dropping the last sweeps doesn't hide that a search gave up" {
  network = network_of("""
    hazard bridge
    site a
    site b in bridge
    link north a b capacity 7 delay 3ms through bridge
    link south a b capacity 9 delay 2ms through bridge
    link slow a b capacity 5 delay 5ms
    link quick a b capacity 10 delay 0ms through bridge
    link thin a b capacity 1 delay 3ms
    circuit bank a b demand 2 max-delay 10ms
    circuit clinic a b demand 4 max-delay 8ms
    circuit school a b demand 2 max-delay 11ms
    circuit shop a b demand 5 max-delay 9ms
    circuit trader a b demand 2 max-delay 4ms
    """)
  expect make_plan(network, effort: 2).obstacles.get(CircuitId(3)) == :capacity_or_effort
}

// One try finds a pair that shares nothing. It takes more to learn that every backup for `main`
// shares two hazards.
test "a kept working path isn't blamed while a new backup might still do" {
  network = network_of("""
    hazard bridge
    hazard tunnel
    hazard duct
    hazard flood
    site a
    site b
    link north a b capacity 4 delay 1ms through bridge tunnel
    link south a b capacity 4 delay 2ms through duct flood
    link main a b capacity 4 delay 3ms through bridge tunnel duct flood
    circuit bank a b demand 4 max-delay 5ms
    working bank main
    {each("", "backup bank north")}
    """)
  expect make_plan(network, effort: 1).obstacles.values() == [:effort]
  expect make_plan(network, ample).obstacles.values() == [:kept_working]
}

// The one backup that fits shares two hazards. It takes more than a try to learn that the one
// that doesn't fit shares two as well.
test "an upgrade isn't ruled in or out for a kept working path if the search gave up" {
  network = network_of("""
    hazard bridge
    hazard tunnel
    hazard duct
    hazard flood
    site a
    site b
    link north a b capacity 4 delay 1ms through bridge tunnel
    link south a b capacity 0 delay 2ms through duct flood
    link main a b capacity 4 delay 3ms through bridge tunnel duct flood
    circuit bank a b demand 4 max-delay 5ms
    working bank main
    backup bank north
    """)
  expect make_plan(network, effort: 1).obstacles.values() == [:capacity_or_effort]
  expect make_plan(network, ample).obstacles.values() == [:kept_working_and_capacity]
}
