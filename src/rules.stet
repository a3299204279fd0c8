// The rules that every plan and every move has to meet, in the plainest terms. None of this is
// built into the program. The checks that run on a plan, in audit.stet, are proved against these
// definitions, and so are the planner's moves.
import ./network { Circuit, HazardId, LinkId, Network, Path, SiteId }
import ./plan { Plan, Reservation, Route }

// ## Paths

pub spec fn joins(network: Network, id: LinkId, one: SiteId, other: SiteId) -> Bool {
  network.links.get(Int(id)) is some(link)
    and ((link.from == one and link.to == other) or (link.from == other and link.to == one))
}

// In millionths of a millisecond.
pub spec fn link_delay(network: Network, id: LinkId) -> Int {
  if network.links.get(Int(id)) is some(link) { link.delay.units } else { 0 }
}

// The path runs unbroken from one end of the circuit to the other, with no loop, and in time.
pub spec fn serves(network: Network, circuit: Circuit, path: Path) -> Bool {
  path.sites.size == path.links.size + 1
    and path.sites[0] == circuit.from
    and path.sites[path.links.size] == circuit.to
    and (every i in 0..path.links.size {
      joins(network, path.links[i], path.sites[i], path.sites[i + 1])
    })
    and (every i in 0..path.sites.size { not path.sites[..i].has(path.sites[i]) })
    and path.links.sum(id => link_delay(network, id)) <= circuit.max_delay.units
}

// ## Hazards

pub spec fn strikes_link(network: Network, hazard: HazardId, id: LinkId) -> Bool {
  network.links.get(Int(id)) is some(link) and link.hazards.has(hazard)
}

pub spec fn strikes_site(network: Network, hazard: HazardId, id: SiteId) -> Bool {
  network.sites.get(Int(id)) is some(site) and site.hazards.has(hazard)
}

// The hazard strikes one of the path's links, or a site other than its two ends.
pub spec fn strikes_between(network: Network, hazard: HazardId, path: Path) -> Bool {
  (any id in path.links { strikes_link(network, hazard, id) })
    or (any i in 1..path.sites.size - 1 { strikes_site(network, hazard, path.sites[i]) })
}

// The route lists all the hazards that its paths share between their ends, once each, and no
// others.
pub spec fn lists_shared(network: Network, route: Route) -> Bool {
  (every hazard: HazardId {
    route.shared.has(hazard)
      == (strikes_between(network, hazard, route.working)
        and strikes_between(network, hazard, route.backup))
  }) and (every i in 0..route.shared.size { not route.shared[..i].has(route.shared[i]) })
}

pub spec fn is_sound_route(network: Network, circuit: Circuit, route: Route) -> Bool {
  serves(network, circuit, route.working)
    and serves(network, circuit, route.backup)
    and lists_shared(network, route)
}

pub spec fn has_sound_routes(network: Network, plan: Plan) -> Bool {
  plan.routes.size == network.circuits.size
    and (every i in 0..plan.routes.size {
      if plan.routes[i] is some(route) { is_sound_route(network, network.circuits[i], route) }
    })
}

// ## Capacity

// The hazard strikes the path anywhere, including its ends.
pub spec fn cuts(network: Network, hazard: HazardId, path: Path) -> Bool {
  (any id in path.links { strikes_link(network, hazard, id) })
    or (any id in path.sites { strikes_site(network, hazard, id) })
}

pub spec fn reroutes(network: Network, hazard: HazardId, route: Route) -> Bool {
  cuts(network, hazard, route.working) and not cuts(network, hazard, route.backup)
}

// The total demand of the first `count` circuits whose routes pass the test.
pub spec fn demand_where(network: Network, plan: Plan, count: Int, test: fn(Route) -> Bool) -> Int {
  range_list(0, count).sum(i => {
    if plan.routes.get(i) is some(some(route))
        and test(route)
        and network.circuits.get(i) is some(circuit) {
      circuit.demand
    } else {
      0
    }
  })
}

pub spec fn working_traffic(network: Network, plan: Plan, count: Int, link: LinkId) -> Int {
  demand_where(network, plan, count, route => route.working.links.has(link))
}

// What a hazard moves onto a link. A circuit that's on the link already adds nothing.
pub spec fn moved_traffic(
  network: Network,
  plan: Plan,
  count: Int,
  link: LinkId,
  hazard: HazardId,
) -> Int {
  demand_where(network, plan, count, route => {
    reroutes(network, hazard, route)
      and route.backup.links.has(link)
      and not route.working.links.has(link)
  })
}

// The link holds its working traffic, and just the spare that its worst hazard calls for.
pub spec fn is_sound_reservation(
  network: Network,
  plan: Plan,
  id: LinkId,
  held: Reservation,
) -> Bool {
  count = network.circuits.size
  network.links.get(Int(id)) is some(link)
    and held.working + held.spare <= link.capacity
    and held.working == working_traffic(network, plan, count, id)
    and (every hazard: HazardId {
      moved_traffic(network, plan, count, id, hazard) <= held.spare
    })
    and held.spare
      == if held.worst is some(worst) { moved_traffic(network, plan, count, id, worst) } else { 0 }
}

pub spec fn has_sound_reservations(network: Network, plan: Plan) -> Bool {
  plan.reservations.size == network.links.size
    and (every id: LinkId {
      if plan.reservations.get(Int(id)) is some(held) {
        is_sound_reservation(network, plan, id, held)
      }
    })
}

// What the plan reserves fits these links, though it may have been made for larger ones.
pub spec fn fits_capacities(network: Network, plan: Plan) -> Bool {
  every i, link in network.links {
    plan.reservations.get(i) is some(held) and held.working + held.spare <= link.capacity
  }
}

// ## Kept paths

// The circuit has every path that it keeps. The other rules then apply to those as to any path.
pub spec fn has_kept_paths(circuit: Circuit, route: Route?) -> Bool {
  if circuit.kept is some(kept) {
    route is some(found)
      and found.working == kept.working
      and (if kept.backup is some(backup) { found.backup == backup })
  }
}

pub spec fn keeps_every_path(network: Network, plan: Plan) -> Bool {
  every i, circuit in network.circuits {
    plan.routes.get(i) is some(route) and has_kept_paths(circuit, route)
  }
}

// ## The whole plan

pub spec fn is_sound(network: Network, plan: Plan) -> Bool {
  has_sound_routes(network, plan)
    and has_sound_reservations(network, plan)
    and keeps_every_path(network, plan)
}

// ## Moves

// A route isn't lost, and its paths share no more hazards than they did.
pub spec fn is_as_safe(now: Route?, was: Route?) -> Bool {
  if was is some(before) {
    now is some(after) and after.shared.size <= before.shared.size
  }
}

// No circuit that had a place in `was` is less safe now.
pub spec fn are_as_safe(now: [Route?], was: [Route?]) -> Bool {
  was.size <= now.size and (every i in 0..was.size { is_as_safe(now[i], was[i]) })
}
