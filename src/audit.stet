// Checks a finished plan against the rules. It shares no code with the planner, so that one slip
// can't be in both.
import ./network { Circuit, HazardId, LinkId, Network, SiteId }
import ./plan { Path, Plan, Route }
import ./rules

pub fn has_sound_routes(network: Network, plan: Plan) -> Bool {
  claim result == rules.has_sound_routes(network, plan)

  if plan.routes.size != network.circuits.size { return false }
  for i, circuit in network.circuits {
    if plan.routes[i] is some(route) and not is_sound_route(network, circuit, route) {
      return false
    }
  }

  true
}

fn is_sound_route(network: Network, circuit: Circuit, route: Route) -> Bool {
  claim result == rules.is_sound_route(network, circuit, route)

  serves(network, circuit, route.working)
    and serves(network, circuit, route.backup)
    and lists_shared(network, route)
}

fn serves(network: Network, circuit: Circuit, path: Path) -> Bool {
  claim result == rules.serves(network, circuit, path)

  if path.sites.size != path.links.size + 1 { return false }
  if path.sites[0] != circuit.from or path.sites[path.links.size] != circuit.to { return false }
  for i, site in path.sites {
    if path.sites[..i].has(site) { return false }
  }

  var delay: i128 = 0
  for i, id in path.links {
    invariant delay == path.links[..i].sum(done => rules.link_delay(network, done))

    link = network.links.get(Int(id)) else return false
    ends = (path.sites[i], path.sites[i + 1])
    if ends != (link.from, link.to) and ends != (link.to, link.from) { return false }
    delay += link.delay.units
  }

  delay <= circuit.max_delay.units
}

fn lists_shared(network: Network, route: Route) -> Bool {
  claim result == rules.lists_shared(network, route)

  on_working = hazards_between(network, route.working)
  on_backup = hazards_between(network, route.backup)
  route.shared.all(hazard => on_working.has(hazard) and on_backup.has(hazard))
    and on_working.all(hazard => route.shared.has(hazard) or not on_backup.has(hazard))
}

fn hazards_between(network: Network, path: Path) -> Set<HazardId> {
  claim every hazard: HazardId {
    result.has(hazard) == rules.strikes_between(network, hazard, path)
  }

  var hazards = Set<HazardId>()
  for at, id in path.links {
    invariant every hazard: HazardId {
      hazards.has(hazard) == any i in 0..at { rules.strikes_link(network, hazard, path.links[i]) }
    }

    hazards.extend(network.links[id].hazards)
  }

  spec on_links = hazards
  for at in 1..path.sites.size - 1 {
    invariant every hazard: HazardId {
      hazards.has(hazard)
        == (on_links.has(hazard)
          or any i in 1..at { rules.strikes_site(network, hazard, path.sites[i]) })
    }

    hazards.extend(network.sites[path.sites[at]].hazards)
  }

  hazards
}
