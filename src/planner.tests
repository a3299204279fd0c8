import ./fixtures {
  ample, bundle_network, busy_network, link_id, network_of, path_of, random_network,
  tangled_network, trap_file, with_paths_kept,
}
import ./model { Pair }
import ./network { Kept, Link }
import ./report

// How many hazards each circuit's paths share, or none for a circuit that has no paths.
fn shared_counts(plan: Plan) -> List<Int?> { plan.routes.map(route => route?.shared.size) }

// Only `reserve` has room for a backup, and only for one at a time.
fn two_customers(second_through: Str) -> Network {
  network_of("""
    hazard bridge
    hazard tunnel
    site a
    site b
    link first a b capacity 5 delay 1ms through bridge
    link second a b capacity 5 delay 2ms through {second_through}
    link reserve a b capacity 5 delay 3ms
    circuit bank a b demand 5 max-delay 3ms
    circuit clinic a b demand 5 max-delay 3ms
    """)
}

test "two backups share a link's spare if no hazard calls on both" {
  plan = make_plan(two_customers("tunnel"), ample)
  expect shared_counts(plan) == [0, 0]
  expect plan.reservations.map(held => (held.working, held.spare)) == [(5, 0), (0, 5), (5, 0)]
}

test "when one bridge would call on both backups, the circuit that's listed first is protected" {
  expect shared_counts(make_plan(two_customers("bridge"), ample)) == [0, 2]
}

test "the largest capacities and delays don't overflow" {
  most = Int.max_value()
  network = network_of("""
    site a
    site m
    site b
    link am a m capacity {most} delay 9000000000000ms
    link mb m b capacity {most} delay 9000000000000ms
    link north a b capacity {most} delay 9000000000000ms
    link south a b capacity {most} delay 9000000000000ms
    circuit bank a b demand {most} max-delay 9000000000000ms
    circuit clinic a b demand {most} max-delay 9000000000000ms
    """)
  plan = make_plan(network, ample)
  expect shared_counts(plan) == [0, none]
  expect plan.reservations[Int(link_id(network, "am"))].working == 0
}

fn pairs_except(network: Network, plan: Plan, left_out: Int?) -> List<Pair> {
  var found = List<Pair>()
  for i, circuit in network.circuits {
    if plan.routes[i] is some(Route { working, backup, .. }) and left_out != i {
      found.push(Pair { demand: circuit.demand, working, backup })
    }
  }

  found
}

fn expect_exact_reservations(network: Network, plan: Plan) {
  routed = pairs_except(network, plan, none)
  expect model.fits(network, routed)
  expect plan.reservations.map(held => held.working + held.spare)
    == model.peak_loads(network, routed)
}

test "at any effort, each link holds just what striking every hazard shows" (seed: u32) {
  network = random_network(seed)
  expect_exact_reservations(network, make_plan(network, effort: each(1, ample)))
}

// Each circuit has the safest pair that fits beside the others and has its kept paths, unless the
// effort is low and its reason says that the search gave up.
fn expect_safest_that_fit(network: Network, plan: Plan, effort: Effort) {
  for i, count in shared_counts(plan) {
    if effort != ample and plan.obstacles.get(CircuitId(i)) is some(:effort | :capacity_or_effort) {
      continue
    }

    expect count
      == model.fewest_shared(network, network.circuits[i], pairs_except(network, plan, i))
  }
}

test "no circuit goes without a route, or a safer one, that fits beside the others" (seed: u32) {
  for offset in 0..10 {
    network = random_network(Int(seed) + offset)
    expect_safest_that_fit(network, make_plan(network, ample), ample)
  }
}

test "around kept paths, each circuit gets the safest that fits and that it may use" (seed: u32) {
  for offset in 0..10 {
    network = busy_with_kept(Int(seed) + offset)
    expect_safest_that_fit(network, make_plan(network, ample), ample)
  }
}

test "a search that gave up is never passed off as a fact about the network" {
  network = network_of(trap_file())
  expect make_plan(network, effort: 1).obstacles.values() == [:effort]
  expect make_plan(network, ample).obstacles.is_empty()
}

// The search that ignores the delay limit is the one that gives up here.
test "the layout isn't blamed when a search for slower paths gave up" {
  network = network_of(trap_file(under_delay: "3ms"))
  expect make_plan(network, effort: 1).obstacles.values() == [:effort]
  expect make_plan(network, ample).obstacles.values() == [:delay]
}

test "dropping the last sweeps doesn't hide that a search gave up" {
  network = network_of("""
    hazard bridge
    site a
    site b in bridge
    link north a b capacity 7 delay 3ms through bridge
    link south a b capacity 9 delay 2ms through bridge
    link slow a b capacity 5 delay 5ms
    link quick a b capacity 10 delay 0ms through bridge
    link thin a b capacity 1 delay 3ms
    circuit bank a b demand 2 max-delay 10ms
    circuit clinic a b demand 4 max-delay 8ms
    circuit school a b demand 2 max-delay 11ms
    circuit shop a b demand 5 max-delay 9ms
    circuit trader a b demand 2 max-delay 4ms
    """)
  expect make_plan(network, effort: 2).obstacles.get(CircuitId(3)) == :capacity_or_effort
}

fn could_share_less(network: Network, circuit: Circuit, count: Int?) -> Bool {
  paths = model.all_paths(network, circuit)
  paths.any(one => paths.any(other => {
    if count is some(now) { model.shared_count(network, one, other) < now } else { true }
  }))
}

// The first reason that's true of a circuit, or none if it's protected.
fn true_reason(network: Network, plan: Plan, at: Size) -> Obstacle? {
  (circuit, count) = (network.circuits[at], shared_counts(plan)[at])
  if count == 0 { return none }

  if circuit.kept is some(paths) {
    others = pairs_except(network, plan, at)
    with_any_backup = Circuit { ..circuit, kept: Kept { working: paths.working } }
    with_any_pair = Circuit { ..circuit, kept: none }
    if circuit.keeps_backup() and model.fewest_shared(network, with_any_backup, others) != count {
      return :kept_backup
    }

    if model.fewest_shared(network, with_any_pair, others) != count { return :kept_working }
  }

  if could_share_less(network, circuit, count) {
    if circuit.kept is none or would_upgrade_help(network, circuit, count) {
      :capacity
    } else {
      :kept_working_and_capacity
    }
  } else if could_share_less(network, Circuit { ..circuit, max_delay: 1000 }, count) {
    :delay
  } else {
    :layout
  }
}

fn expect_true_reasons(network: Network, effort: Effort) {
  plan = make_plan(network, effort)
  for i, count in shared_counts(plan) {
    given = plan.obstacles.get(CircuitId(i))
    if effort != ample and count != 0 and given is some(:effort | :capacity_or_effort) {
      expect given == :effort or could_share_less(network, network.circuits[i], count)
    } else {
      expect given == true_reason(network, plan, i)
    }
  }

  // Nor does a reason explain away a safer route that the circuit could have had.
  expect_safest_that_fit(network, plan, effort)
}

test "each reason is the first that's true, or says that a search gave up" (seed: u32) {
  expect_true_reasons(random_network(seed), effort: each(1, ample))
}

test "so is each reason where paths are kept" (seed: u32) {
  effort = each(1, 2, ample)
  for offset in 0..5 {
    expect_true_reasons(busy_with_kept(Int(seed) + offset), effort)
  }
}

fn says_gave_up(obstacle: Obstacle) -> Bool {
  [true, false].all(is_routed => report.explanation(obstacle, is_routed).contains("gave up"))
}

// Both planners start from one plan, so only the effort can make them differ.
test "if more effort would have got a circuit a better status, its reason says so" (seed: u32) {
  for offset in 0..30 {
    draw = Int(seed) + offset
    drawn = if offset < 20 { busy_network(draw) } else { tangled_network(draw) }
    network = if offset % 2 == 0 { drawn } else { with_paths_kept(drawn, seed) }
    var patient = Planner.new(network, ample)
    for id: CircuitId, circuit in network.circuits {
      var hasty = copy patient
      hasty.searcher.effort = 1
      hasty.admit(circuit)
      patient.admit(circuit)
      if rank(hasty.statuses()[Int(id)]) < rank(patient.statuses()[Int(id)]) {
        expect says_gave_up(hasty.obstacles()[id])
      }
    }
  }
}

// Whichever path it worked on, it would have a backup that shares nothing. So with capacity set
// aside, even one try is enough to protect it.
fn is_easy_to_protect(network: Network, circuit: Circuit) -> Bool {
  paths = model.all_paths(network, circuit)
  not paths.is_empty()
    and paths.all(one => paths.any(other => model.shared_count(network, one, other) == 0))
}

test "at any effort, the reason names capacity if that's plainly in the way" (seed: u32) {
  network = busy_network(seed)
  plan = make_plan(network, effort: each(1, 2, ample))
  for id, obstacle in plan.obstacles {
    (circuit, count) = (network.circuits[id], shared_counts(plan)[Int(id)])
    names_capacity = report.explanation(obstacle, is_routed: count is not none).contains("capacity")
    if is_easy_to_protect(network, circuit) { expect names_capacity }
    if names_capacity { expect could_share_less(network, circuit, count) }
  }
}

test "an early backup moves to where a later one already holds spare" {
  network = network_of("""
    hazard bridge
    site a
    site b
    link first a b capacity 5 delay 1ms
    link second a b capacity 5 delay 2ms through bridge
    link near a b capacity 5 delay 2ms through bridge
    link far a b capacity 5 delay 3ms
    circuit bank a b demand 5 max-delay 3ms
    circuit clinic a b demand 5 max-delay 3ms
    """)
  plan = make_plan(network, ample)
  expect shared_counts(plan) == [0, 0]
  expect plan.reservations.map(held => held.spare) == [0, 0, 0, 5]
}

// Only `quick` and `fair` are in time for the trader, and the bank would take both.
fn trader_after_bank(bank_max_delay: Str) -> Network {
  network_of("""
    site a
    site b
    link quick a b capacity 5 delay 1ms
    link fair a b capacity 5 delay 2ms
    link slow a b capacity 5 delay 5ms
    circuit bank a b demand 5 max-delay {bank_max_delay}
    circuit trader a b demand 5 max-delay 2ms
    """)
}

test "an earlier circuit moves aside if it stays as safe" {
  expect shared_counts(make_plan(trader_after_bank("5ms"), ample)) == [0, 0]
}

test "an earlier circuit doesn't give up its protection for a later one" {
  expect shared_counts(make_plan(trader_after_bank("2ms"), ample)) == [0, none]
}

test "no move leaves a circuit less safe, and a failed one changes nothing" (seed: u32) {
  network = random_network(seed)
  var planner = Planner.new(network, effort: each(1, ample))
  for circuit in network.circuits { _ = planner.enroll(circuit) }
  for _ in 0..2 {
    for id: CircuitId, _ in network.circuits {
      before = (planner.routes(), planner.ledger.reservations())
      has_moved = planner.reconsider(id) or planner.make_room(id)
      expect has_moved or (planner.routes(), planner.ledger.reservations()) == before
      for i, route in before.0 {
        expect route is none or (route is some(had) and not had.is_safer_than(planner.routes()[i]))
      }
    }
  }
}

test "a circuit that others make room for gets the backup with the least new spare" (seed: u32) {
  for offset in 0..40 {
    network = bundle_network(Int(seed) + offset)
    var planner = Planner.new(network, ample)
    for circuit in network.circuits {
      id = planner.enroll(circuit)
      _ = planner.reconsider(id)
      if not planner.make_room(id) { continue }

      route = planner.placements[id].route else panic("it has just been given a route")
      plan = Plan { routes: planner.routes(), reservations: [] }
      others = pairs_except(planner.network, plan, Int(id))
      for backup in model.all_paths(network, circuit) {
        pairs = others + [Pair { demand: circuit.demand, working: route.working, backup }]
        if model.shared_count(network, route.working, backup) <= route.shared.size
            and model.fits(network, pairs) {
          expect model.peak_loads(network, pairs).sum()
            >= planner.ledger.reservations().sum(held => held.working + held.spare)
        }
      }
    }
  }
}

table rank(status: Status) -> Int {
  :protected => 2
  :exposed   => 1
  :unrouted  => 0
}

// The network as its file would give it, if that ended after `count` circuits.
fn cut_short(network: Network, count: Size) -> Network {
  Network { ..network, circuits: copy network.circuits[..count] }
}

// Adds the circuits to the end of the network one at a time, and plans it each time.
fn expect_no_status_lost(take network: Network, added: [Circuit], effort: Effort) {
  var before = make_plan(network, effort)
  for circuit in added {
    network.circuits.push(circuit)
    after = make_plan(network, effort)
    for i, route in before.routes {
      expect rank(Status.of(after.routes[i])) >= rank(Status.of(route))
    }

    before = after
  }
}

test "adding a circuit to the end never worsens the status of one above it" (seed: u32) {
  whole = busy_network(seed)
  expect_no_status_lost(cut_short(whole, 0), added: whole.circuits, effort: each(1, ample))
}

test "nor does adding one with no kept path, below some that have them" (seed: u32) {
  whole = busy_network(seed)
  half = whole.circuits.size / 2
  in_service = with_paths_kept(cut_short(whole, half), seed)
  expect_no_status_lost(in_service, added: whole.circuits[half..], effort: each(1, ample))
}

// A planner could pass the test above by never giving a circuit a second chance.
test "wherever the file ends, what fits is given, or the search says it gave up" (seed: u32) {
  whole = busy_network(seed)
  effort = each(1, ample)
  for count in 1..=whole.circuits.size {
    network = cut_short(whole, count)
    expect_safest_that_fit(network, make_plan(network, effort), effort)
  }
}

fn statuses_of(network: Network) -> List<Status> {
  make_plan(network, ample).routes.map(route => Status.of(route))
}

test "the room that's left by a move for a later circuit goes to an earlier one" {
  network = network_of("""
    site a
    site b
    link thin a b capacity 1 delay 1ms
    link slow a b capacity 3 delay 4ms
    link wide a b capacity 3 delay 2ms
    link narrow a b capacity 2 delay 2ms
    circuit bank a b demand 3 max-delay 5ms
    circuit trader a b demand 2 max-delay 2ms
    circuit guest a b demand 1 max-delay 2ms
    """)
  expect statuses_of(cut_short(network, 2)) == [:protected, :exposed]
  expect statuses_of(network) == [:protected, :protected, :protected]
}

// The mill has room only in the second round of `settle`. Few drawn networks need one.
test "a circuit that moves into freed room can free more for one above it" {
  network = network_of("""
    site a
    site b
    link north a b capacity 6 delay 1ms
    link south a b capacity 5 delay 1ms
    link wide a b capacity 10 delay 2ms
    link slow a b capacity 5 delay 4ms
    link east a b capacity 5 delay 1ms
    circuit bank a b demand 4 max-delay 4ms
    circuit clinic a b demand 5 max-delay 5ms
    circuit school a b demand 5 max-delay 5ms
    circuit shop a b demand 2 max-delay 3ms
    circuit mill a b demand 5 max-delay 3ms
    circuit guest a b demand 1 max-delay 2ms
    circuit trader a b demand 2 max-delay 1ms
    """)
  expect statuses_of(network)
    == [:protected, :protected, :protected, :protected, :exposed, :protected, :protected]
}

test "earlier backups are pooled again for a circuit that's short of capacity" {
  network = network_of("""
    site a
    site b
    link quick a b capacity 3 delay 0ms
    link slow a b capacity 3 delay 2ms
    link wide a b capacity 6 delay 0ms
    circuit bank a b demand 3 max-delay 3ms
    circuit clinic a b demand 3 max-delay 2ms
    circuit trader a b demand 3 max-delay 1ms
    """)
  expect statuses_of(network) == [:protected, :protected, :exposed]
}

test "the room that's left by pooling again goes to a circuit that was turned away" {
  network = network_of("""
    site a
    site b
    link west a b capacity 10 delay 5ms
    link fair a b capacity 9 delay 1ms
    link east a b capacity 8 delay 5ms
    link quick a b capacity 11 delay 0ms
    circuit bank a b demand 5 max-delay 11ms
    circuit clinic a b demand 4 max-delay 4ms
    circuit school a b demand 5 max-delay 9ms
    circuit trader a b demand 2 max-delay 3ms
    circuit mill a b demand 5 max-delay 10ms
    circuit shop a b demand 3 max-delay 10ms
    circuit guest a b demand 1 max-delay 4ms
    circuit farm a b demand 5 max-delay 7ms
    circuit studio a b demand 4 max-delay 2ms
    """)
  expect statuses_of(network)[6..] == [:exposed, :unrouted, :unrouted]
}

// Without the shop, the last sweeps would make room for the trader.
test "the last sweeps win no status that a longer file would lose" {
  network = network_of("""
    site a
    site b
    link north a b capacity 5 delay 0ms
    link south a b capacity 6 delay 0ms
    link slow a b capacity 6 delay 3ms
    circuit bank a b demand 2 max-delay 3ms
    circuit clinic a b demand 3 max-delay 2ms
    circuit trader a b demand 2 max-delay 2ms
    circuit guest a b demand 1 max-delay 3ms
    circuit shop a b demand 4 max-delay 5ms
    """)
  expect statuses_of(cut_short(network, 4)) == statuses_of(network)[..4]
}

// Few networks have a move that leaves room for a third circuit, so this tries many for each seed.
test "after each admission, a fresh search improves no circuit's status" (seed: u32) {
  for offset in 0..40 {
    network = busy_network(Int(seed) + offset)
    var planner = Planner.new(network, ample)
    for circuit in network.circuits {
      planner.admit(circuit)
      for other in planner.admitted() {
        if planner.is_protected(other) { continue }
        var again = copy planner
        _ = again.reconsider(other)
        expect again.statuses() == planner.statuses()
      }
    }
  }
}

test "a circuit is searched for again only when there's enough room where it was turned away" {
  network = network_of("""
    site a
    site b
    site c
    link ab a b capacity 5 delay 1ms
    link bc b c capacity 5 delay 1ms
    circuit small a b demand 1 max-delay 1ms
    circuit large a b demand 4 max-delay 1ms
    circuit elsewhere b c demand 5 max-delay 1ms
    circuit trader a b demand 3 max-delay 1ms
    """)
  var planner = Planner.new(network, ample)
  for circuit in network.circuits { planner.admit(circuit) }
  (leaving, is_enough) = each((0, false), (1, true), (2, false))
  planner.assign(CircuitId(leaving), none)
  expect planner.has_new_room(CircuitId(3)) == is_enough
}

test "a circuit's own route doesn't hide the room that it could move to" {
  network = network_of("""
    site a
    site b
    site c
    link ca-1 c a capacity 6 delay 2ms
    link ab-1 a b capacity 9 delay 4ms
    link ca-2 c a capacity 5 delay 3ms
    link bc b c capacity 3 delay 2ms
    link ab-2 a b capacity 5 delay 2ms
    link ca-3 c a capacity 9 delay 2ms
    circuit bank a b demand 2 max-delay 5ms
    circuit clinic c a demand 4 max-delay 4ms
    circuit trader c b demand 5 max-delay 5ms
    circuit guest c b demand 5 max-delay 8ms
    """)
  expect statuses_of(network) == [:protected, :protected, :exposed, :exposed]
}

// The spare on `quick` is for a cut in `main`. That would cut both of the clinic's paths, so the
// clinic needs the same units only for a cut in `slow`.
test "a backup needs no room for a hazard that it shares" {
  network = network_of("""
    site a
    site m
    site b
    link main a m capacity 5 delay 0ms
    link slow m b capacity 4 delay 3ms
    link quick m b capacity 4 delay 1ms
    link direct a b capacity 4 delay 4ms
    circuit bank a m demand 3 max-delay 6ms
    circuit clinic a b demand 2 max-delay 4ms
    """)
  expect shared_counts(make_plan(network, ample)) == [0, 2]
}

// `direct` would share nothing, but it has no room for a cut in `main`.
test "a backup that would share less but doesn't fit doesn't hide one that does fit" {
  network = network_of("""
    site a
    site m
    site b
    link main a m capacity 3 delay 4ms
    link direct a b capacity 2 delay 2ms
    link thin m b capacity 2 delay 0ms
    link wide m b capacity 7 delay 0ms
    circuit bank m a demand 1 max-delay 13ms
    circuit clinic a b demand 2 max-delay 9ms
    """)
  plan = make_plan(network, ample)
  expect shared_counts(plan) == [0, 2] and plan.obstacles.values() == [:capacity]
}

// ## Kept paths

fn busy_with_kept(seed: Int) -> Network { with_paths_kept(busy_network(seed), seed) }

test "at any effort, kept paths stay, and each link holds what the hazards call for" (seed: u32) {
  network = busy_with_kept(seed)
  plan = make_plan(network, effort: each(1, 2, ample))
  for i, circuit in network.circuits {
    paths = circuit.kept else continue
    expect plan.routes[i]?.working == paths.working
    expect paths.backup is none or plan.routes[i]?.backup == paths.backup
  }

  expect_exact_reservations(network, plan)
}

// The plan's paths for the circuits above this one, and the kept paths of those below it.
fn pairs_before(network: Network, plan: Plan, at: Size) -> List<Pair> {
  below = Network { ..network, circuits: copy network.circuits[at + 1..] }
  pairs_except(cut_short(network, at), plan, none) + model.kept_pairs(below)
}

fn status_sharing(count: Int?) -> Status {
  if count is none { :unrouted } else if count == 0 { :protected } else { :exposed }
}

fn expect_priority(network: Network, effort: Effort) {
  plan = make_plan(network, effort)
  for id, obstacle in plan.obstacles {
    if effort != ample and says_gave_up(obstacle) { continue }
    fewest =
      model.fewest_shared(network, network.circuits[id], pairs_before(network, plan, Int(id)))
    expect rank(status_sharing(fewest)) <= rank(Status.of(plan.routes[Int(id)]))
  }
}

test "no circuit could have a better status beside the kept paths and those above it" (seed: u32) {
  effort = each(1, ample)
  expect_priority(busy_network(seed), effort)
  expect_priority(busy_with_kept(seed), effort)
  for offset in 0..40 {
    network = bundle_network(Int(seed) + offset)
    expect_priority(if offset % 4 == 0 { with_paths_kept(network, seed) } else { network }, effort)
  }
}

// The bank's backup would take `quick`, which is the only link that's in time for the trader.
fn trader_after_live_bank(kept_lines: Str) -> Network {
  network_of("""
    site a
    site b
    link main a b capacity 5 delay 3ms
    link quick a b capacity 5 delay 1ms
    link slow a b capacity 5 delay 5ms
    circuit bank a b demand 5 max-delay 5ms
    circuit trader a b demand 5 max-delay 1ms
    {kept_lines}
    """)
}

test "a planned backup moves aside for a later circuit, and a kept path doesn't" {
  expect statuses_of(trader_after_live_bank("working bank main")) == [:protected, :exposed]
  lines = each("working bank quick", "working bank main\nbackup bank quick")
  expect statuses_of(trader_after_live_bank(lines)) == [:protected, :unrouted]
}

test "an earlier circuit moves aside for the backup of a kept working path" {
  network = network_of("""
    site a
    site b
    link main a b capacity 5 delay 1ms
    link quick a b capacity 5 delay 2ms
    link slow a b capacity 5 delay 5ms
    link slower a b capacity 5 delay 6ms
    circuit bank a b demand 5 max-delay 6ms
    circuit trader a b demand 5 max-delay 2ms
    working trader main
    """)
  expect statuses_of(network) == [:protected, :protected]
}

test "a kept working path comes first, but its backup waits for its circuit's turn" {
  network = network_of("""
    site a
    site b
    link main a b capacity 5 delay 1ms
    link other a b capacity 5 delay 2ms
    circuit order a b demand 5 max-delay 2ms
    circuit live a b demand 5 max-delay 2ms
    working live main
    """)
  plan = make_plan(network, ample)
  expect plan.routes[0]?.working == path_of(network, "a other b")
  expect shared_counts(plan) == [1, 1]
}

// Whether larger links would give a kept working path a safer backup.
fn would_upgrade_help(network: Network, circuit: Circuit, count: Int?) -> Bool {
  upgraded = Network { ..network, links: network.links.map(link => Link { ..link, capacity: 99 }) }
  working = circuit.kept?.working else panic("the circuit keeps a working path")
  model.fewest_shared(upgraded, Circuit { ..circuit, kept: Kept { working } }, []) != count
}

test "a reason names just capacity only if an upgrade helps the kept working path" (seed: u32) {
  effort = each(1, ample)
  for offset in 0..10 {
    network = busy_with_kept(Int(seed) + offset)
    plan = make_plan(network, effort)
    for id, given in plan.obstacles {
      circuit = network.circuits[id]
      if given == :capacity and circuit.kept is not none {
        expect would_upgrade_help(network, circuit, shared_counts(plan)[Int(id)])
      }
    }
  }
}

// One try finds a pair that shares nothing. It takes more to learn that every backup for `main`
// shares two hazards.
test "a kept working path isn't blamed while a new backup might still do" {
  network = network_of("""
    hazard bridge
    hazard tunnel
    hazard duct
    hazard flood
    site a
    site b
    link north a b capacity 4 delay 1ms through bridge tunnel
    link south a b capacity 4 delay 2ms through duct flood
    link main a b capacity 4 delay 3ms through bridge tunnel duct flood
    circuit bank a b demand 4 max-delay 5ms
    working bank main
    {each("", "backup bank north")}
    """)
  expect make_plan(network, effort: 1).obstacles.values() == [:effort]
  expect make_plan(network, ample).obstacles.values() == [:kept_working]
}

// The one backup that fits shares two hazards. It takes more than a try to learn that the one
// that doesn't fit shares two as well.
test "an upgrade isn't ruled in or out for a kept working path if the search gave up" {
  network = network_of("""
    hazard bridge
    hazard tunnel
    hazard duct
    hazard flood
    site a
    site b
    link north a b capacity 4 delay 1ms through bridge tunnel
    link south a b capacity 0 delay 2ms through duct flood
    link main a b capacity 4 delay 3ms through bridge tunnel duct flood
    circuit bank a b demand 4 max-delay 5ms
    working bank main
    backup bank north
    """)
  expect make_plan(network, effort: 1).obstacles.values() == [:capacity_or_effort]
  expect make_plan(network, ample).obstacles.values() == [:kept_working_and_capacity]
}
