// Checks a finished plan against the rules. It shares no code with the planner, so that one slip
// can't be in both.
import ./network { Circuit, HazardId, LinkId, Network, Path, SiteId }
import ./plan { Plan, Reservation, Route }
import ./rules

pub fn is_sound(network: Network, plan: Plan) -> Bool {
  claim result == rules.is_sound(network, plan)

  has_sound_routes(network, plan)
    and has_sound_reservations(network, plan)
    and keeps_every_path(network, plan)
}

fn keeps_every_path(network: Network, plan: Plan) -> Bool {
  require plan.routes.size == network.circuits.size
  claim result == rules.keeps_every_path(network, plan)

  for i, circuit in network.circuits {
    kept = circuit.kept else continue
    route = plan.routes[i] else return false
    if route.working != kept.working { return false }
    if kept.backup is some(backup) and route.backup != backup { return false }
  }

  true
}

fn has_sound_routes(network: Network, plan: Plan) -> Bool {
  claim result == rules.has_sound_routes(network, plan)

  if plan.routes.size != network.circuits.size { return false }
  for i, circuit in network.circuits {
    if plan.routes[i] is some(route) and not is_sound_route(network, circuit, route) {
      return false
    }
  }

  true
}

fn is_sound_route(network: Network, circuit: Circuit, route: Route) -> Bool {
  claim result == rules.is_sound_route(network, circuit, route)

  serves(network, circuit, route.working)
    and serves(network, circuit, route.backup)
    and lists_shared(network, route)
}

fn serves(network: Network, circuit: Circuit, path: Path) -> Bool {
  claim result == rules.serves(network, circuit, path)

  if path.sites.size != path.links.size + 1 { return false }
  if path.sites[0] != circuit.from or path.sites[path.links.size] != circuit.to { return false }
  for i, site in path.sites {
    if path.sites[..i].has(site) { return false }
  }

  var delay: i128 = 0
  for i, id in path.links {
    invariant delay == path.links[..i].sum(done => rules.link_delay(network, done))

    link = network.links.get(Int(id)) else return false
    ends = (path.sites[i], path.sites[i + 1])
    if ends != (link.from, link.to) and ends != (link.to, link.from) { return false }
    delay += link.delay.units
  }

  delay <= circuit.max_delay.units
}

fn lists_shared(network: Network, route: Route) -> Bool {
  claim result == rules.lists_shared(network, route)

  for i, hazard in route.shared {
    if route.shared[..i].has(hazard) { return false }
  }

  on_working = hazards_between(network, route.working)
  on_backup = hazards_between(network, route.backup)
  route.shared.all(hazard => on_working.has(hazard) and on_backup.has(hazard))
    and on_working.all(hazard => route.shared.has(hazard) or not on_backup.has(hazard))
}

fn hazards_between(network: Network, path: Path) -> Set<HazardId> {
  claim every hazard: HazardId {
    result.has(hazard) == rules.strikes_between(network, hazard, path)
  }

  var hazards = Set<HazardId>()
  for at, id in path.links {
    invariant every hazard: HazardId {
      hazards.has(hazard) == any i in 0..at { rules.strikes_link(network, hazard, path.links[i]) }
    }

    hazards.extend(network.links[id].hazards)
  }

  spec on_links = hazards
  for at in 1..path.sites.size - 1 {
    invariant every hazard: HazardId {
      hazards.has(hazard)
        == (on_links.has(hazard)
          or any i in 1..at { rules.strikes_site(network, hazard, path.sites[i]) })
    }

    hazards.extend(network.sites[path.sites[at]].hazards)
  }

  hazards
}

fn has_sound_reservations(network: Network, plan: Plan) -> Bool {
  require plan.routes.size == network.circuits.size
  claim result == rules.has_sound_reservations(network, plan)

  if plan.reservations.size != network.links.size { return false }
  for i, held in plan.reservations {
    if not is_sound_reservation(network, plan, LinkId(i), held) { return false }
  }

  true
}

fn is_sound_reservation(network: Network, plan: Plan, link: LinkId, held: Reservation) -> Bool {
  require plan.routes.size == network.circuits.size
  claim result == rules.is_sound_reservation(network, plan, link, held)

  var working: i128 = 0, moved = Map<HazardId, i128>()
  for i, circuit in network.circuits {
    invariant working == rules.working_traffic(network, plan, i, link)
    invariant every hazard: HazardId {
      (moved.get(hazard) else 0) == rules.moved_traffic(network, plan, i, link, hazard)
    }

    route = plan.routes[i] else continue
    if route.working.links.has(link) {
      working += circuit.demand
    } else if route.backup.links.has(link) {
      add_to_each(edit moved, rerouting_hazards(network, route), circuit.demand)
    }
  }

  worst = if held.worst is some(hazard) { moved.get(hazard) else 0 } else { 0 }
  held.working == working
    and held.spare == worst
    and moved.all((_, units) => units <= worst)
    and held.spare <= network.links[link].capacity - held.working
}

fn add_to_each(edit totals: Map<HazardId, i128>, hazards: Set<HazardId>, units: Int) {
  claim every hazard: HazardId {
    (totals.get(hazard) else 0)
      == ((old totals).get(hazard) else 0) + if hazards.has(hazard) { units } else { 0 }
  }

  for hazard in hazards { totals.get_or_insert(hazard, 0) += units }
}

fn rerouting_hazards(network: Network, route: Route) -> Set<HazardId> {
  claim every hazard: HazardId { result.has(hazard) == rules.reroutes(network, hazard, route) }

  cutting_hazards(network, route.working).difference(cutting_hazards(network, route.backup))
}

fn cutting_hazards(network: Network, path: Path) -> Set<HazardId> {
  claim every hazard: HazardId { result.has(hazard) == rules.cuts(network, hazard, path) }

  var hazards = hazards_between(network, path)
  if path.sites.first() is some(start) { hazards.extend(network.sites[start].hazards) }
  if path.sites.last() is some(end) { hazards.extend(network.sites[end].hazards) }
  hazards
}
