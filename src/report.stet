// Writes a plan out for the engineer.
import unicode
import ./network { CircuitId, HazardId, Milliseconds, Network, SiteId }
import ./plan { Obstacle, Path, Plan, Route, Status }
import ./printout
import ./rules

pub fn render(network: Network, plan: Plan) -> Text {
  // No plan is ever shown unless it meets the rules.
  proved require rules.is_sound(network, plan)

  var sections: List<Text> = [summary(network, plan)]
  for id: CircuitId, _ in network.circuits { sections.push(circuit_section(network, plan, id)) }
  sections.push(links_section(network, plan))
  sections.push(hazards_section(network, plan))
  sections.join("\n")
}

fn summary(network: Network, plan: Plan) -> Text {
  counts = Status.all.map(
    status => "{plan.routes.count(route => Status.of(route) == status)} {status.name}"
  )

  var working: i128 = 0, spare: i128 = 0, unpooled: i128 = 0
  for held in plan.reservations {
    working += held.working
    spare += held.spare
  }

  for i, circuit in network.circuits {
    if plan.routes[i] is some(route) { unpooled += i128(circuit.demand) * route.spare_links().size }
  }

  "Circuits: {counts.join(", ")}\nUnits reserved: {working} working, {spare} spare ({unpooled} without pooling)\n"
}

fn circuit_section(network: Network, plan: Plan, id: CircuitId) -> Text {
  claim result == printout.entry(network, plan, id)

  circuit = network.circuits[id]
  route = plan.routes[Int(id)]
  ends = "{network.sites[circuit.from].name} to {network.sites[circuit.to].name}"
  var text = "circuit {circuit.name}: {Status.of(route).name}\n"
  text.add(
    detail(
      "needs",
      "{circuit.demand.with_noun("unit", "units")} from {ends} within {time_text(circuit.max_delay)}",
    )
  )
  if route is some(found) {
    text.add(route_details(network, found, listed_at(network, circuit.from, circuit.to)))
  }

  if plan.obstacles.get(id) is some(obstacle) {
    text.add(detail("because", explanation(obstacle, is_routed: route is not none)))
  }

  text
}

pub table explanation(obstacle: Obstacle, is_routed: Bool) -> Str {
  :capacity | false => "no path within the delay limit has enough free capacity"
  :capacity | true  => "it would share less if links had more free capacity"
  :delay    | false => "every path is over the delay limit"
  :delay    | true  => "paths that share less exist, but they break the delay limit"
  :layout   | false => "no links connect its ends"
  :layout   | true  => "no two paths in the network share less"
  :effort   | _     => "the search gave up, and a higher --effort may find paths that share less"
}

fn route_details(network: Network, route: Route, at_ends: [HazardId]) -> Text {
  claim result == printout.route_lines(network, route, at_ends)

  var text = detail("working", path_text(network, route.working))
  text.add(
    detail("backup", if route.has_backup() { path_text(network, route.backup) } else { "none" })
  )
  if not route.is_protected() {
    text.add(detail("shares", hazard_names(network, route.shared)))
  }

  if not at_ends.is_empty() { text.add(detail("ends in", hazard_names(network, at_ends))) }
  text
}

// These don't count against protection, but the engineer should know that no backup helps.
fn listed_at(network: Network, from: SiteId, to: SiteId) -> List<HazardId> {
  claim result == printout.listed_at(network, from, to)

  (one, other) = (network.sites[from].hazards, network.sites[to].hazards)
  (one + other.filter(id => not one.has(id))).filter(id => network.hazards[id] is :listed(_))
}

fn detail(label: Str, value: Str) -> Text { "  {label.pad_end(7)}  {value}\n" }

fn path_text(network: Network, path: Path) -> Text {
  claim result == printout.path_text(network, path)

  var text = copy network.sites[path.sites[0]].name
  for i, link in path.links {
    invariant text == printout.hops(network, path, i)

    text.add(" -[{network.links[link].name}]- {network.sites[path.sites[i + 1]].name}")
  }

  "{text}  ({time_text(path.links.sum(link => network.links[link].delay))})"
}

fn time_text(time: Milliseconds) -> Text {
  claim result == printout.time_text(time.units)

  "{time.text().without_trailing_zeros()}ms"
}

fn links_section(network: Network, plan: Plan) -> Text {
  var rows: List<List<Text>> = [
    ["link", "capacity", "working", "spare", "free", "spare is sized for"],
  ]
  for i, link in network.links {
    held = plan.reservations[i]
    free = link.capacity - held.working - held.spare
    var row: List<Text> = [link.name, "{link.capacity}", "{held.working}", "{held.spare}", "{free}"]
    if held.worst is some(worst) { row.push(hazard_name(network, worst)) }
    rows.push(row)
  }

  unicode.format_table(rows, [:left, :right, :right, :right, :right])
}

// Lists each hazard that some circuit's paths share, with those that expose the most circuits
// first.
fn hazards_section(network: Network, plan: Plan) -> Text {
  var exposed = Map<HazardId, List<Text>>()
  for i, circuit in network.circuits {
    route = plan.routes[i] else continue
    for hazard in route.shared { exposed.get_or_insert(hazard, []).push(circuit.name) }
  }

  if exposed.is_empty() { return "No routed circuit's paths share a hazard.\n" }

  var rows: List<List<Text>> = [["hazard not avoided", "shared by both paths of"]]
  for entry in exposed.entry_list().sorted_by(entry => (-entry.value.size, entry.key)) {
    rows.push([hazard_name(network, entry.key), entry.value.join(", ")])
  }

  unicode.format_table(rows, [])
}

fn hazard_names(network: Network, ids: [HazardId]) -> Text {
  claim result == printout.hazard_names(network, ids)

  ids.map(id => hazard_name(network, id)).join(", ")
}

fn hazard_name(network: Network, id: HazardId) -> Text {
  claim result == printout.hazard_name(network, id)

  match network.hazards[id] {
    :listed(name) => name
    :site(name) => "site {name}"
    :link(name) => "link {name}"
  }
}
