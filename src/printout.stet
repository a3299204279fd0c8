// What the report has to say of a plan, line by line. None of this is built into the program:
// report.stet is proved against these definitions.
import ./network { CircuitId, HazardId, LinkId, Milliseconds, Network, SiteId }
import ./plan { Path, Plan, Route }
import ./report
import ./rules

// ## Names and times

pub spec fn site_name(network: Network, id: SiteId) -> [u8] {
  if network.sites.get(Int(id)) is some(site) { site.name.bytes } else { [] }
}

pub spec fn link_name(network: Network, id: LinkId) -> [u8] {
  if network.links.get(Int(id)) is some(link) { link.name.bytes } else { [] }
}

pub spec fn hazard_name(network: Network, id: HazardId) -> [u8] {
  match network.hazards.get(Int(id)) {
    some(:listed(name)) => name.bytes
    some(:site(name)) => "site " + name.bytes
    some(:link(name)) => "link " + name.bytes
    none => []
  }
}

pub spec fn hazard_names(network: Network, ids: [HazardId]) -> [u8] {
  ids.map(id => hazard_name(network, id)).join(", ")
}

// Writing a decimal is left to the library.
fn in_milliseconds(millionths: Int) -> Text? {
  Milliseconds.units(millionths).text().without_trailing_zeros()
}

pub spec fn time_text(millionths: Int) -> [u8] {
  if not Int.min_value() <= millionths <= Int.max_value() { return [] }
  if in_milliseconds(millionths) is some(number) { number.bytes + "ms" } else { [] }
}

// ## A circuit's entry

pub spec fn is_protected(route: Route?) -> Bool { route is some(found) and found.shared.size == 0 }

pub spec fn status_word(route: Route?) -> [u8] {
  if route is none { "unrouted" } else if is_protected(route) { "protected" } else { "exposed" }
}

// The path as far as its first `count` links.
pub spec fn hops(network: Network, path: Path, count: Int) -> [u8] {
  site = if path.sites.get(count) is some(id) { site_name(network, id) } else { [] }
  link = path.links.get(count - 1) else return site
  hops(network, path, count - 1) + " -[" + link_name(network, link) + "]- " + site
}

pub spec fn path_text(network: Network, path: Path) -> [u8] {
  delay = path.links.sum(id => rules.link_delay(network, id))
  hops(network, path, path.links.size) + "  (" + time_text(delay) + ")"
}

// The hazards that the engineer listed at either site.
pub spec fn listed_at(network: Network, from: SiteId, to: SiteId) -> [HazardId] {
  one = network.sites.get(Int(from)) else return []
  other = network.sites.get(Int(to)) else return []
  (one.hazards + other.hazards.filter(id => not one.hazards.has(id))).filter(
    id => network.hazards.get(Int(id)) is some(:listed(_))
  )
}

pub spec fn route_lines(network: Network, route: Route, at_ends: [HazardId]) -> [u8] {
  backup = if route.backup == route.working {
    "none".bytes
  } else {
    path_text(network, route.backup)
  }

  ("  working  " + path_text(network, route.working) + "\n")
    + ("  backup   " + backup + "\n")
    + (if route.shared.size > 0 {
      "  shares   " + hazard_names(network, route.shared) + "\n"
    } else {
      []
    })
    + (if at_ends.size > 0 { "  ends in  " + hazard_names(network, at_ends) + "\n" } else { [] })
}

pub spec fn entry(network: Network, plan: Plan, id: CircuitId) -> [u8] {
  circuit = network.circuits.get(Int(id)) else return []
  route = plan.routes.get(Int(id)) else return []
  units = decimal_with_commas(circuit.demand) + if circuit.demand == 1 { " unit" } else { " units" }
  ends = site_name(network, circuit.from) + " to " + site_name(network, circuit.to)
  needs = units + " from " + ends + " within " + time_text(circuit.max_delay.units)
  paths = if route is some(found) {
    route_lines(network, found, listed_at(network, circuit.from, circuit.to))
  } else {
    []
  }

  because = if plan.obstacles.get(id) is some(obstacle) {
    "  because  " + report.explanation(obstacle, is_routed: route is not none).bytes + "\n"
  } else {
    []
  }

  ("circuit " + circuit.name.bytes + ": " + status_word(route) + "\n")
    + ("  needs    " + needs + "\n")
    + paths
    + because
}
