// What the report has to say of a plan, line by line. None of this is built into the program:
// report.stet is proved against these definitions.
import ./network {
  Circuit, CircuitId, HazardId, Kept, Link, LinkId, Milliseconds, Network, Path, SiteId,
}
import ./plan { Plan, Reservation, Route }
import ./report
import ./rules
import ./trials { Trial }

// ## Names and times

pub spec fn site_name(network: Network, id: SiteId) -> [u8] {
  if network.sites.get(Int(id)) is some(site) { site.name.bytes } else { [] }
}

pub spec fn link_name(network: Network, id: LinkId) -> [u8] {
  if network.links.get(Int(id)) is some(link) { link.name.bytes } else { [] }
}

pub spec fn hazard_name(network: Network, id: HazardId) -> [u8] {
  match network.hazards.get(Int(id)) {
    some(:listed(name)) => name.bytes
    some(:site(name)) => "site " + name.bytes
    some(:link(name)) => "link " + name.bytes
    none => []
  }
}

pub spec fn hazard_names(network: Network, ids: [HazardId]) -> [u8] {
  ids.map(id => hazard_name(network, id)).join(", ")
}

// Writing a decimal is left to the library.
fn in_milliseconds(millionths: Int) -> Text? {
  Milliseconds.units(millionths).text().without_trailing_zeros()
}

pub spec fn time_text(millionths: Int) -> [u8] {
  if not Int.min_value() <= millionths <= Int.max_value() { return [] }
  if in_milliseconds(millionths) is some(number) { number.bytes + "ms" } else { [] }
}

// ## A circuit's entry

pub spec fn is_protected(route: Route?) -> Bool { route is some(found) and found.shared.size == 0 }

pub spec fn status_word(route: Route?) -> [u8] {
  if route is none { "unrouted" } else if is_protected(route) { "protected" } else { "exposed" }
}

// The path as far as its first `count` links.
pub spec fn hops(network: Network, path: Path, count: Int) -> [u8] {
  site = if path.sites.get(count) is some(id) { site_name(network, id) } else { [] }
  link = path.links.get(count - 1) else return site
  hops(network, path, count - 1) + " -[" + link_name(network, link) + "]- " + site
}

pub spec fn path_text(network: Network, path: Path) -> [u8] {
  delay = path.links.sum(id => rules.link_delay(network, id))
  hops(network, path, path.links.size) + "  (" + time_text(delay) + ")"
}

// The hazards that the engineer listed at either site.
pub spec fn listed_at(network: Network, from: SiteId, to: SiteId) -> [HazardId] {
  one = network.sites.get(Int(from)) else return []
  other = network.sites.get(Int(to)) else return []
  (one.hazards + other.hazards.filter(id => not one.hazards.has(id))).filter(
    id => network.hazards.get(Int(id)) is some(:listed(_))
  )
}

pub spec fn kept_line(kept: Kept?) -> [u8] {
  paths = kept else return []
  if paths.backup is none { "  kept     working\n" } else { "  kept     working and backup\n" }
}

pub spec fn route_lines(network: Network, route: Route, kept: Kept?, at_ends: [HazardId]) -> [u8] {
  backup = if route.backup == route.working {
    "none".bytes
  } else {
    path_text(network, route.backup)
  }

  ("  working  " + path_text(network, route.working) + "\n")
    + ("  backup   " + backup + "\n")
    + kept_line(kept)
    + (if route.shared.size > 0 {
      "  shares   " + hazard_names(network, route.shared) + "\n"
    } else {
      []
    })
    + (if at_ends.size > 0 { "  ends in  " + hazard_names(network, at_ends) + "\n" } else { [] })
}

pub spec fn entry(network: Network, plan: Plan, i: Int) -> [u8] {
  circuit = network.circuits.get(i) else return []
  route = plan.routes.get(i) else return []
  units = decimal_with_commas(circuit.demand) + if circuit.demand == 1 { " unit" } else { " units" }
  ends = site_name(network, circuit.from) + " to " + site_name(network, circuit.to)
  needs = units + " from " + ends + " within " + time_text(circuit.max_delay.units)
  paths = if route is some(found) {
    route_lines(network, found, circuit.kept, listed_at(network, circuit.from, circuit.to))
  } else {
    []
  }

  because = if i < 1 << 32 and plan.obstacles.get(CircuitId(i)) is some(obstacle) {
    "  because  " + report.explanation(obstacle, is_routed: route is not none).bytes + "\n"
  } else {
    []
  }

  ("circuit " + circuit.name.bytes + ": " + status_word(route) + "\n")
    + ("  needs    " + needs + "\n")
    + paths
    + because
}

// Those of the first `count` circuits, each with a blank line after it.
pub spec fn entries(network: Network, plan: Plan, count: Int) -> [u8] {
  if count <= 0 {
    []
  } else {
    entries(network, plan, count - 1) + entry(network, plan, count - 1) + "\n"
  }
}

// ## The summary

pub spec fn unpooled_units(network: Network, plan: Plan, count: Int) -> Int {
  range_list(0, count).sum(i => {
    if plan.routes.get(i) is some(some(route)) and network.circuits.get(i) is some(circuit) {
      circuit.demand * route.backup.links.count(link => not route.working.links.has(link))
    } else {
      0
    }
  })
}

pub spec fn status_counts(plan: Plan) -> [u8] {
  protected = plan.routes.count(route => is_protected(route))
  exposed = plan.routes.count(route => route is not none and not is_protected(route))
  unrouted = plan.routes.count(route => route is none)
  ("Circuits: " + signed_decimal(protected) + " protected, ")
    + (signed_decimal(exposed) + " exposed, " + signed_decimal(unrouted) + " unrouted\n")
}

pub spec fn summary(network: Network, plan: Plan) -> [u8] {
  working = signed_decimal(plan.reservations.sum(held => held.working))
  spare = signed_decimal(plan.reservations.sum(held => held.spare))
  unpooled = signed_decimal(unpooled_units(network, plan, network.circuits.size))
  status_counts(plan)
    + ("Units reserved: " + working + " working, " + spare + " spare ")
    + ("(" + unpooled + " without pooling)\n")
}

pub spec fn trying_lines(tried: [Trial]) -> [u8] {
  trial = tried.last() else return []
  trying_lines(tried[..tried.size - 1])
    + ("Trying link " + trial.link.bytes + " at capacity " + signed_decimal(trial.capacity))
    + (", where the file has " + signed_decimal(trial.in_file) + "\n")
}

// ## The tables

pub spec fn is_link_row(network: Network, link: Link, held: Reservation, row: [Text]) -> Bool {
  row.size == (if held.worst is none { 5 } else { 6 })
    and row[0] == link.name
    and row[1] == signed_decimal(link.capacity)
    and row[2] == signed_decimal(held.working)
    and row[3] == signed_decimal(held.spare)
    and row[4] == signed_decimal(link.capacity - held.working - held.spare)
    and (if held.worst is some(worst) { row[5] == hazard_name(network, worst) })
}

// The names of those of the first `count` circuits whose paths share the hazard.
pub spec fn exposed_to(network: Network, plan: Plan, count: Int, hazard: HazardId) -> [Text] {
  circuit = network.circuits.get(count - 1) else return []
  is_exposed = plan.routes.get(count - 1) is some(some(route)) and route.shared.has(hazard)
  exposed_to(network, plan, count - 1, hazard) + if is_exposed { [circuit.name] } else { [] }
}

pub spec fn is_hazard_row(network: Network, plan: Plan, hazard: HazardId, row: [Text]) -> Bool {
  names = exposed_to(network, plan, network.circuits.size, hazard)
  names.size > 0
    and row.size == 2
    and row[0] == hazard_name(network, hazard)
    and row[1] == names.map(name => name.bytes).join(", ")
}

// ## The lines that record a plan

pub spec fn path_line(network: Network, keyword: Str, circuit: Circuit, path: Path) -> [u8] {
  links = path.links.map(id => link_name(network, id)).join(" ")
  keyword.bytes + " " + circuit.name.bytes + " " + links + "\n"
}

// A line for each of the circuit's paths that it doesn't keep already.
pub spec fn new_lines_for(network: Network, circuit: Circuit, route: Route) -> [u8] {
  is_backup_kept = circuit.kept is some(kept) and kept.backup is not none
  (if circuit.kept is none { path_line(network, "working", circuit, route.working) } else { [] })
    + if route.backup != route.working and not is_backup_kept {
      path_line(network, "backup", circuit, route.backup)
    } else {
      []
    }
}

// Those of the first `count` circuits.
pub spec fn new_lines(network: Network, plan: Plan, count: Int) -> [u8] {
  circuit = network.circuits.get(count - 1) else return []
  some(some(route)) = plan.routes.get(count - 1) else return new_lines(network, plan, count - 1)
  new_lines(network, plan, count - 1) + new_lines_for(network, circuit, route)
}
