// Writes a plan out for the engineer.
import unicode
import ./kept { Load, Overload }
import ./network { Circuit, CircuitId, HazardId, Kept, Milliseconds, Network, Path, SiteId }
import ./plan { Obstacle, Plan, Route, Status }
import ./printout
import ./rules
import ./trials { Trial }

pub fn render(network: Network, plan: Plan, tried: [Trial]) -> Text {
  // No plan is ever shown unless it meets the rules.
  proved require rules.is_sound(network, plan)

  // The report has these parts, with one entry for each circuit in order, and nothing else.
  claim result
    == printout.summary(network, plan)
      + printout.trying_lines(tried)
      + "\n"
      + printout.entries(network, plan, network.circuits.size)
      + links_table(link_rows(network, plan))
      + "\n"
      + hazards_table(hazard_rows(network, plan))

  var text = "{summary(network, plan)}{trying_lines(tried)}\n"
  for id: CircuitId, _ in network.circuits {
    invariant text
      == printout.summary(network, plan)
        + printout.trying_lines(tried)
        + "\n"
        + printout.entries(network, plan, Int(id))

    text.add("{circuit_section(network, plan, id)}\n")
  }

  text.add("{links_table(link_rows(network, plan))}\n")
  text.add(hazards_table(hazard_rows(network, plan)))
  text
}

// The lines that would keep this plan, and that the file doesn't have yet. They start with an empty
// one, since the file's last line may not have been ended.
pub fn render_paths(network: Network, plan: Plan) -> Text {
  proved require rules.is_sound(network, plan)
  claim result == "\n" + printout.new_lines(network, plan, network.circuits.size)

  var text = "\n"
  for i, circuit in network.circuits {
    route = plan.routes[i] else continue
    if circuit.kept is none {
      text.add(path_line(network, "working", circuit, route.working))
    }

    if route.has_backup() and not circuit.keeps_backup() {
      text.add(path_line(network, "backup", circuit, route.backup))
    }
  }

  text
}

fn path_line(network: Network, keyword: Str, circuit: Circuit, path: Path) -> Text {
  claim result == printout.path_line(network, keyword, circuit, path)

  "{keyword} {circuit.name} {path.links.map(id => network.links[id].name).join(" ")}\n"
}

fn summary(network: Network, plan: Plan) -> Text {
  claim result == printout.summary(network, plan)

  var working: i128 = 0, spare: i128 = 0, unpooled: i128 = 0
  for i, held in plan.reservations {
    invariant working == plan.reservations[..i].sum(done => done.working)
    invariant spare == plan.reservations[..i].sum(done => done.spare)

    working += held.working
    spare += held.spare
  }

  for i, circuit in network.circuits {
    invariant unpooled == printout.unpooled_units(network, plan, i)

    if plan.routes[i] is some(route) { unpooled += i128(circuit.demand) * route.spare_links().size }
  }

  "{status_counts(plan)}Units reserved: {working} working, {spare} spare ({unpooled} without pooling)\n"
}

fn status_counts(plan: Plan) -> Text {
  claim result == printout.status_counts(plan)

  protected = plan.routes.count(route => Status.of(route) == :protected)
  exposed = plan.routes.count(route => Status.of(route) == :exposed)
  unrouted = plan.routes.count(route => Status.of(route) == :unrouted)
  "Circuits: {protected} protected, {exposed} exposed, {unrouted} unrouted\n"
}

fn trying_lines(tried: [Trial]) -> Text {
  claim result == printout.trying_lines(tried)

  var text = ""
  for Trial { link, capacity, in_file } in tried {
    text.add("Trying link {link} at capacity {capacity}, where the file has {in_file}\n")
  }

  text
}

fn circuit_section(network: Network, plan: Plan, id: CircuitId) -> Text {
  claim result == printout.entry(network, plan, Int(id))

  circuit = network.circuits[id]
  route = plan.routes[Int(id)]
  ends = "{network.sites[circuit.from].name} to {network.sites[circuit.to].name}"
  var text = "circuit {circuit.name}: {Status.of(route).name}\n"
  text.add(
    detail(
      "needs",
      "{circuit.demand.with_noun("unit", "units")} from {ends} within {time_text(circuit.max_delay)}",
    )
  )
  if route is some(found) {
    text.add(
      route_details(network, found, circuit.kept, listed_at(network, circuit.from, circuit.to))
    )
  }

  if plan.obstacles.get(id) is some(obstacle) {
    text.add(detail("because", explanation(obstacle, is_routed: route is not none)))
  }

  text
}

pub table explanation(obstacle: Obstacle, is_routed: Bool) -> Str {
  :capacity                  | false => "no path within the delay limit has enough free capacity"
  :capacity                  | true  => "it would share less if links had more free capacity"
  :delay                     | false => "every path is over the delay limit"
  :delay                     | true  => "paths that share less exist, but they break the delay limit"
  :layout                    | false => "no links connect its ends"
  :layout                    | true  => "no two paths in the network share less"
  :effort                    | _     => "the search gave up, and a higher --effort may find paths that share less"
  :capacity_or_effort        | false => "no path within the delay limit has enough free capacity; the search gave up, so a higher --effort may help too"
  :capacity_or_effort        | true  => "it would share less if links had more free capacity; the search gave up, so a higher --effort may help too"
  :kept_backup               | _     => "its backup is kept, and one that shares less would fit"
  :kept_working              | _     => "its working path is kept, and a pair that shares less would fit"
  :kept_working_and_capacity | _     => "its working path is kept, and a pair that shares less would also need more free capacity"
}

fn route_details(network: Network, route: Route, kept: read Kept?, at_ends: [HazardId]) -> Text {
  claim result == printout.route_lines(network, route, kept, at_ends)

  var text = detail("working", path_text(network, route.working))
  text.add(
    detail("backup", if route.has_backup() { path_text(network, route.backup) } else { "none" })
  )
  if kept is some(paths) {
    text.add(detail("kept", if paths.backup is none { "working" } else { "working and backup" }))
  }

  if not route.is_protected() {
    text.add(detail("shares", hazard_names(network, route.shared)))
  }

  if not at_ends.is_empty() { text.add(detail("ends in", hazard_names(network, at_ends))) }
  text
}

// These don't count against protection, but the engineer should know that no backup helps.
fn listed_at(network: Network, from: SiteId, to: SiteId) -> List<HazardId> {
  claim result == printout.listed_at(network, from, to)

  (one, other) = (network.sites[from].hazards, network.sites[to].hazards)
  (one + other.filter(id => not one.has(id))).filter(id => network.hazards[id] is :listed(_))
}

fn detail(label: Str, value: Str) -> Text { "  {label.pad_end(7)}  {value}\n" }

fn path_text(network: Network, path: Path) -> Text {
  claim result == printout.path_text(network, path)

  var text = copy network.sites[path.sites[0]].name
  for i, link in path.links {
    invariant text == printout.hops(network, path, i)

    text.add(" -[{network.links[link].name}]- {network.sites[path.sites[i + 1]].name}")
  }

  "{text}  ({time_text(path.links.sum(link => network.links[link].delay))})"
}

fn time_text(time: Milliseconds) -> Text {
  claim result == printout.time_text(time.units)

  "{time.text().without_trailing_zeros()}ms"
}

fn links_table(rows: [List<Text>]) -> Text {
  claim any unicode.format_table(cells, _) returned text {
    cells.size > 0 and cells[1..] == rows and result == text
  }

  heading: List<Text> = ["link", "capacity", "working", "spare", "free", "spare is sized for"]
  unicode.format_table([heading] + rows, [:left, :right, :right, :right, :right])
}

fn link_rows(network: Network, plan: Plan) -> List<List<Text>> {
  claim result.size == network.links.size
  claim every i, link in network.links {
    plan.reservations.get(i) is some(held) and printout.is_link_row(network, link, held, result[i])
  }

  var rows = List<List<Text>>()
  for i, link in network.links {
    held = plan.reservations[i]
    free = link.capacity - held.working - held.spare
    var row: List<Text> = [link.name, "{link.capacity}", "{held.working}", "{held.spare}", "{free}"]
    if held.worst is some(worst) { row.push(hazard_name(network, worst)) }
    rows.push(row)
  }

  rows
}

fn hazards_table(rows: [List<Text>]) -> Text {
  claim rows.is_empty() or any unicode.format_table(cells, _) returned text {
    cells.size > 0 and cells[1..] == rows and result == text
  }

  if rows.is_empty() { return "No routed circuit's paths share a hazard.\n" }
  heading: List<Text> = ["hazard not avoided", "shared by both paths of"]
  unicode.format_table([heading] + rows, [])
}

// Lists each hazard that some circuit's paths share, with those that expose the most circuits
// first.
fn hazard_rows(network: Network, plan: Plan) -> List<List<Text>> {
  proved require rules.has_sound_routes(network, plan)
  claim every row in result {
    any hazard: HazardId { printout.is_hazard_row(network, plan, hazard, row) }
  }

  claim every hazard: HazardId {
    if printout.exposed_to(network, plan, network.circuits.size, hazard).size > 0 {
      any row in result { printout.is_hazard_row(network, plan, hazard, row) }
    }
  }

  exposed_circuits(network, plan)
    .entry_list()
    .sorted_by(entry => (-entry.value.size, entry.key))
    .map(entry => hazard_row(network, entry.key, entry.value))
}

fn hazard_row(network: Network, hazard: HazardId, circuits: [Text]) -> List<Text> {
  [hazard_name(network, hazard), circuits.join(", ")]
}

fn exposed_circuits(network: Network, plan: Plan) -> Map<HazardId, List<Text>> {
  proved require rules.has_sound_routes(network, plan)
  claim every hazard: HazardId {
    (result.get(hazard) else [])
      == printout.exposed_to(network, plan, network.circuits.size, hazard)
  }

  claim every _, names in result { names.size > 0 }

  var exposed = Map<HazardId, List<Text>>()
  for i, circuit in network.circuits {
    invariant every hazard: HazardId {
      (exposed.get(hazard) else []) == printout.exposed_to(network, plan, i, hazard)
    }

    invariant every _, names in exposed { names.size > 0 }

    route = plan.routes[i] else continue
    for at, hazard in route.shared {
      invariant every other: HazardId {
        (exposed.get(other) else []) == printout.exposed_to(
          network,
          plan,
          if route.shared[..at].has(other) { i + 1 } else { i },
          other,
        )
      }

      invariant every _, names in exposed { names.size > 0 }

      exposed.get_or_insert(hazard, []).push(circuit.name)
    }
  }

  exposed
}

// Says why the kept paths don't fit a link, in one line.
pub fn overload_text(network: Network, overload: Overload) -> Text {
  link = network.links[overload.link]
  var parts = List<Text>()
  if overload.working.units > 0 { parts.push(load_text(network, overload.working, "working")) }
  if overload.spare is some((hazard, load)) {
    parts.push(load_text(network, load, "spare, sized for {hazard_name(network, hazard)}"))
  }

  "link {link.name} has capacity {link.capacity}, but kept paths need {overload.units()}: "
    + parts.join(" and ")
}

fn load_text(network: Network, load: Load, purpose: Str) -> Text {
  "{load.units} {purpose} ({load.circuits.map(id => network.circuits[id].name).join(", ")})"
}

fn hazard_names(network: Network, ids: [HazardId]) -> Text {
  claim result == printout.hazard_names(network, ids)

  ids.map(id => hazard_name(network, id)).join(", ")
}

fn hazard_name(network: Network, id: HazardId) -> Text {
  claim result == printout.hazard_name(network, id)

  match network.hazards[id] {
    :listed(name) => name
    :site(name) => "site {name}"
    :link(name) => "link {name}"
  }
}
