// These tests read a report back from its text, as an engineer would.
import random
import ./fixtures {
  busy_file, busy_network, link_id, network_of, random_network, site_id, trap_layout,
  with_paths_kept,
}
import ./model
import ./network { Hazard }
import ./plan { Reservation }
import ./planner

// A circuit's entry: its heading, and each of the other lines by its label.
type Entry { heading: Text, details: Map<Text, Text> }

fn read_entry(section: Str) -> Entry {
  lines = section.lines()
  details = Map.of(lines[1..], line => (copy line[..9].trim(), copy line[11..]))
  expect details.size == lines.size - 1
  Entry { heading: lines[0], details }
}

fn read_hazard(network: Network, text: Str) -> HazardId {
  hazard: Hazard = match text.words().list() {
    ["site", name] => :site(name)
    ["link", name] => :link(name)
    else => :listed(text)
  }

  HazardId(network.hazards.find(hazard) else panic("no such hazard"))
}

fn read_hazards(network: Network, text: Str?) -> List<HazardId> {
  names = text else return []
  names.split_text(", ").map(name => read_hazard(network, name))
}

// Drawn networks have only whole milliseconds.
fn read_path(network: Network, text: Str) -> Path {
  words = text.words().list()
  var path = Path { sites: [], links: [] }
  for word in words[..words.size - 1] {
    if word.strip_prefix("-[")?.strip_suffix("]-") is some(name) {
      path.links.push(link_id(network, name))
    } else {
      path.sites.push(site_id(network, word))
    }
  }

  expect words.last() == "({model.delay_of(network, path) / 1_000_000}ms)"
  path
}

fn read_route(network: Network, entry: Entry) -> Route? {
  working = read_path(network, try entry.details.get("working"))
  backup = entry.details["backup"]
  Route {
    working,
    backup: if backup == "none" { working } else { read_path(network, backup) },
    shared: read_hazards(network, entry.details.get("shares")),
  }
}

// The cells of each row below the heading.
fn read_table(section: Str) -> List<List<Text>> {
  section.lines()[1..].map(line => {
    line.split_text("  ").filter(cell => not cell.is_blank()).map(cell => copy cell.trim())
  })
}

fn number(cell: Str) -> Int { cell.to_int() else panic("not a number") }

// A plan, and the sections of its report.
fn drawn_report(seed: Int) -> (Network, Plan, List<Text>) {
  orders = if seed % 2 == 0 { random_network(seed) } else { busy_network(seed) }
  network = each(orders, with_paths_kept(orders, seed))
  plan = planner.make_plan(network, effort: 200)
  sections = render(network, plan, tried: []).split_text("\n\n").map(section => copy section)
  expect sections.size == network.circuits.size + 3
  (network, plan, sections)
}

test "each circuit's entry reads back as its route, and the summary counts them" (seed: u32) {
  (network, plan, sections) = drawn_report(seed)
  var statuses = List<Text>()
  for i, circuit in network.circuits {
    entry = read_entry(sections[i + 1])
    expect read_route(network, entry) == plan.routes[i]

    status = match plan.routes[i].map(
      route => model.shared_count(network, route.working, route.backup)
    ) {
      none => "unrouted"
      some(0) => "protected"
      some(_) => "exposed"
    }

    statuses.push(status)
    expect entry.heading == "circuit {circuit.name}: {status}"
    expect entry.details.has("because") == (status != "protected")
    expect entry.details.get("kept") == match circuit.kept {
      none => none
      some(Kept { backup: none, .. }) => "working"
      some(_) => "working and backup"
    }

    (from, to) = (network.sites[circuit.from], network.sites[circuit.to])
    units = if circuit.demand == 1 { "1 unit" } else { "{circuit.demand} units" }
    expect entry.details["needs"]
      == "{units} from {from.name} to {to.name} within {circuit.max_delay.units / 1_000_000}ms"

    at_ends =
      Set.of(from.hazards + to.hazards).keys().filter(id => network.hazards[id] is :listed(_))
    expect read_hazards(network, entry.details.get("ends in"))
      == if status == "unrouted" { [] } else { at_ends }
  }

  counts = ["protected", "exposed", "unrouted"].map(
    word => "{statuses.count(status => status == word)} {word}"
  )
  expect sections[0].lines()[0] == "Circuits: {counts.join(", ")}"
}

test "the table of links reads back as the reservations, and the summary adds them up" (seed: u32) {
  (network, plan, sections) = drawn_report(seed)
  rows = read_table(sections[sections.size - 2])
  expect rows.map(row => (row[0], number(row[1])))
    == network.links.map(link => (link.name, Int(link.capacity)))
  expect rows.all(row => number(row[1]) == number(row[2]) + number(row[3]) + number(row[4]))
  expect plan.reservations == rows.map(row => Reservation {
    working: number(row[2]),
    spare: number(row[3]),
    worst: row.get(5).map(name => read_hazard(network, name)),
  })

  var unpooled = 0
  for i, circuit in network.circuits {
    route = plan.routes[i] else continue
    unpooled += circuit.demand
      * Set.of(route.backup.links).difference(Set.of(route.working.links)).size
  }

  (working, spare) = (rows.sum(row => number(row[2])), rows.sum(row => number(row[3])))
  expect sections[0].lines()[1]
    == "Units reserved: {working} working, {spare} spare ({unpooled} without pooling)"
}

test "the last table has each shared hazard once, with the most exposing first" (seed: u32) {
  (network, plan, sections) = drawn_report(seed)
  var expected = List<(HazardId, List<Text>)>()
  for hazard: HazardId, _ in network.hazards {
    var names = List<Text>()
    for i, circuit in network.circuits {
      if plan.routes[i] is some(route) and route.shared.has(hazard) { names.push(circuit.name) }
    }

    if not names.is_empty() { expected.push((hazard, names)) }
  }

  expected.sort_by(((_, names)) => -names.size)
  section = sections[sections.size - 1]
  expect read_table(section).map(row => (read_hazard(network, row[0]), row[1]))
    == expected.map(((hazard, names)) => (hazard, names.join(", ")))
  expect (section == "No routed circuit's paths share a hazard.\n") == expected.is_empty()
}

fn reason_for(needs: Str, effort: Int) -> Text {
  network = network_of("""
    {trap_layout(quick_capacity: 9)}
    site spur
    site island
    link lane b spur capacity 1 delay 1ms
    circuit bank {needs}
    """)
  report = render(network, planner.make_plan(network, effort), tried: [])
  read_entry(report.split_text("\n\n").list()[1]).details["because"]
}

test reason_for {
  "a b demand 10 max-delay 2ms", 200     => "no path within the delay limit has enough free capacity"
  "a b demand 2 max-delay 2ms", 200      => "it would share less if links had more free capacity"
  "a b demand 1 max-delay 0.5ms", 200    => "every path is over the delay limit"
  "a b demand 1 max-delay 1ms", 200      => "paths that share less exist, but they break the delay limit"
  "a island demand 1 max-delay 9ms", 200 => "no links connect its ends"
  "b spur demand 1 max-delay 9ms", 200   => "no two paths in the network share less"
  "a b demand 1 max-delay 2ms", 1        => "the search gave up, and a higher --effort may find paths that share less"
}

// Some of a recorded plan's lines, as an engineer might leave them to replan a few circuits.
fn some_lines(recorded: Str, seed: Int) -> Text {
  var rng = random.new(seed), text = "", has_working = false
  for line in recorded.lines() {
    if line.starts_with("working") { has_working = rng.chance(0.6) }
    if has_working and (line.starts_with("working") or rng.chance(0.5)) { text.add("{line}\n") }
  }

  text
}

// Adds the plan's paths to the file, and returns them.
fn expect_recordable(file: Str, effort: Int) -> Text {
  network = network_of(file)
  plan = planner.make_plan(network, effort)
  lines = render_paths(network, plan)
  recorded = network_of("{file}{lines}")
  expect kept.overloads(recorded).is_empty()

  again = planner.make_plan(recorded, effort: 200)
  for i, circuit in recorded.circuits {
    route = plan.routes[i]
    expect circuit.kept == route.map(found => Kept {
      working: found.working,
      backup: if found.has_backup() { found.backup } else { none },
    })

    if route is some(found) and found.has_backup() { expect again.routes[i] == found }
  }

  if effort == 200 { expect again.routes == plan.routes }
  lines
}

test "the paths that are printed are accepted after the file, and keep its plan" (seed: u32) {
  effort = each(1, 200)
  file = busy_file(seed).trim_end()
  lines = expect_recordable(file, effort)
  _ = expect_recordable("{file}\n{some_lines(lines, seed)}", effort)
}
