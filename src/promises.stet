// What a sound plan means for the customers, stated without the planner's bookkeeping. If a rule
// in rules.stet were too weak, one of these would fail.
import ./network { Circuit, HazardId, LinkId, Network, Path, SiteId }
import ./plan { Plan, Route }
import ./rules { cuts, strikes_site }
import ./trials { Capacities, Trial }
import ./wording { is_hazard_named, lines_for, words_from }

// Unless a hazard takes out one of its ends, a protected circuit still has a path after it.
pub proof fn protected_circuit_survives(network: Network, plan: Plan, i: Int, hazard: HazardId) {
  require rules.is_sound(network, plan), 0 <= i < network.circuits.size
  require not strikes_site(network, hazard, network.circuits[i].from)
  require not strikes_site(network, hazard, network.circuits[i].to)
  claim if plan.routes[i] is some(route) and route.is_protected() {
    not cuts(network, hazard, route.working) or not cuts(network, hazard, route.backup)
  }
}

// Even where no hazard is listed, a protected circuit's paths share no link.
pub proof fn protected_paths_share_no_link(
  network: Network,
  circuit: Circuit,
  route: Route,
  link: LinkId,
) {
  require rules.is_sound_route(network, circuit, route), route.is_protected()
  claim not (route.working.links.has(link) and route.backup.links.has(link))

  // Every link has a hazard, which both paths would share.
  if network.links.get(Int(link)) is some(listed) and route.working.links.has(link) {
    prove rules.strikes_link(network, listed.hazards[0], link)
  }
}

// Nor do they share a site, apart from the circuit's two ends.
pub proof fn protected_paths_share_no_site(
  network: Network,
  circuit: Circuit,
  route: Route,
  site: SiteId,
) {
  require rules.is_sound_route(network, circuit, route), route.is_protected()
  require Int(site) < network.sites.size, site != circuit.from, site != circuit.to
  claim not (route.working.sites.has(site) and route.backup.sites.has(site))

  // Every site has one too.
  prove strikes_site(network, network.sites[site].hazards[0], site)
}

// Whether a circuit's traffic crosses a link once a hazard has struck.
spec fn crosses_after(network: Network, hazard: HazardId, route: Route, link: LinkId) -> Bool {
  if not cuts(network, hazard, route.working) {
    route.working.links.has(link)
  } else {
    not cuts(network, hazard, route.backup) and route.backup.links.has(link)
  }
}

spec fn traffic_after(
  network: Network,
  plan: Plan,
  count: Int,
  link: LinkId,
  hazard: HazardId,
) -> Int {
  rules.demand_where(network, plan, count, route => crosses_after(network, hazard, route, link))
}

// Whichever hazard strikes, no link is asked to carry more than it can.
pub proof fn traffic_fits(network: Network, plan: Plan, link: LinkId, hazard: HazardId) {
  require rules.is_sound(network, plan), Int(link) < network.links.size
  claim traffic_after(network, plan, network.circuits.size, link, hazard)
    <= network.links[link].capacity

  traffic_is_working_or_moved(network, plan, network.circuits.size, link, hazard)
}

proof fn traffic_is_working_or_moved(
  network: Network,
  plan: Plan,
  count: Int,
  link: LinkId,
  hazard: HazardId,
) {
  claim traffic_after(network, plan, count, link, hazard)
    <= rules.working_traffic(network, plan, count, link)
      + rules.moved_traffic(network, plan, count, link, hazard)

  if count > 0 {
    traffic_is_working_or_moved(network, plan, count - 1, link, hazard)
  }
}

// ## In the file's own words

// The name is written on the line of one of the path's links, or of a site between its ends.
spec fn is_written_along(lines: [[Str]], path: Path, name: Str) -> Bool {
  (any id in path.links {
    lines_for(lines, "link").get(Int(id)) is some(words) and words_from(words, 8).has(name)
  })
    or (any i in 1..path.sites.size - 1 {
      lines_for(lines, "site").get(Int(path.sites[i])) is some(words)
        and words_from(words, 2).has(name)
    })
}

// A hazard that's written along both of a circuit's paths is listed as shared, so that circuit
// isn't protected.
pub proof fn written_hazard_is_shared(
  lines: [[Str]],
  network: Network,
  circuit: Circuit,
  route: Route,
  name: Str,
) {
  require wording.describes(lines, network), wording.has_unique_names(network)
  require rules.is_sound_route(network, circuit, route)
  require is_written_along(lines, route.working, name), is_written_along(lines, route.backup, name)
  claim any id in route.shared { is_hazard_named(network, id, name) }
  claim not route.is_protected()

  written_hazard_strikes(lines, network, route.working, name)
  written_hazard_strikes(lines, network, route.backup, name)
}

proof fn written_hazard_strikes(lines: [[Str]], network: Network, path: Path, name: Str) {
  require wording.describes(lines, network), is_written_along(lines, path, name)
  claim any id: HazardId {
    is_hazard_named(network, id, name) and rules.strikes_between(network, id, path)
  }
}

// A file that names a hazard on a link or a site, and doesn't declare it, stands for no network.
pub proof fn written_hazard_is_declared(lines: [[Str]], network: Network, name: Str) {
  require wording.describes(lines, network)
  require (any words in lines_for(lines, "link") { words_from(words, 8).has(name) })
    or (any words in lines_for(lines, "site") { words_from(words, 2).has(name) })
  claim any words in lines_for(lines, "hazard") { words == [name] }
}

// The path runs along the links that a `working` or a `backup` line names after its circuit.
spec fn runs_along(network: Network, path: Path, words: [Str]) -> Bool {
  path.links.size == words.size - 1
    and (every at, id in path.links { wording.is_link_named(network, id, words[at + 1]) })
}

// Whatever else is in the file, a circuit works on the links that its `working` line names.
pub proof fn written_working_path_is_kept(
  lines: [[Str]],
  network: Network,
  plan: Plan,
  words: [Str],
) {
  require wording.describes(lines, network), rules.is_sound(network, plan)
  require lines_for(lines, "working").has(words)
  claim any i, circuit in network.circuits {
    words.first() == circuit.name
      and plan.routes[i] is some(route)
      and runs_along(network, route.working, words)
  }
}

// The same goes for its `backup` line, and the report never shows that as no backup.
pub proof fn written_backup_is_kept(lines: [[Str]], network: Network, plan: Plan, words: [Str]) {
  require wording.describes(lines, network), rules.is_sound(network, plan)
  require lines_for(lines, "backup").has(words)
  claim any i, circuit in network.circuits {
    words.first() == circuit.name
      and plan.routes[i] is some(route)
      and runs_along(network, route.backup, words)
      and route.backup != route.working
  }
}

// ## Tried capacities

// No link is planned at another capacity than the file's, unless a `Trying` line gives both.
pub proof fn no_capacity_changes_silently(filed: Network, capacities: Capacities, tried: Network) {
  require wording.has_capacities(filed, capacities, tried)
  claim every i, link in filed.links {
    capacity = tried.links[i].capacity
    capacity == link.capacity or trials.list(filed, capacities)
      .has(Trial { link: link.name, capacity, in_file: link.capacity })
  }
}
