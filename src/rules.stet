// The rules that every plan has to meet, in the plainest terms. None of this is built into the
// program: audit.stet has the checks that run, and they're proved against these definitions.
import ./network { Circuit, HazardId, LinkId, Network, SiteId }
import ./plan { Path, Plan, Route }

// ## Paths

pub spec fn joins(network: Network, id: LinkId, one: SiteId, other: SiteId) -> Bool {
  network.links.get(Int(id)) is some(link)
    and ((link.from == one and link.to == other) or (link.from == other and link.to == one))
}

// In millionths of a millisecond.
pub spec fn link_delay(network: Network, id: LinkId) -> Int {
  if network.links.get(Int(id)) is some(link) { link.delay.units } else { 0 }
}

// The path runs unbroken from one end of the circuit to the other, with no loop, and in time.
pub spec fn serves(network: Network, circuit: Circuit, path: Path) -> Bool {
  path.sites.size == path.links.size + 1
    and path.sites[0] == circuit.from
    and path.sites[path.links.size] == circuit.to
    and (every i in 0..path.links.size {
      joins(network, path.links[i], path.sites[i], path.sites[i + 1])
    })
    and (every i in 0..path.sites.size { not path.sites[..i].has(path.sites[i]) })
    and path.links.sum(id => link_delay(network, id)) <= circuit.max_delay.units
}

// ## Hazards

pub spec fn strikes_link(network: Network, hazard: HazardId, id: LinkId) -> Bool {
  network.links.get(Int(id)) is some(link) and link.hazards.has(hazard)
}

pub spec fn strikes_site(network: Network, hazard: HazardId, id: SiteId) -> Bool {
  network.sites.get(Int(id)) is some(site) and site.hazards.has(hazard)
}

// The hazard strikes one of the path's links, or a site other than its two ends.
pub spec fn strikes_between(network: Network, hazard: HazardId, path: Path) -> Bool {
  (any id in path.links { strikes_link(network, hazard, id) })
    or (any i in 1..path.sites.size - 1 { strikes_site(network, hazard, path.sites[i]) })
}

// The route lists all the hazards that its paths share between their ends, and no others.
pub spec fn lists_shared(network: Network, route: Route) -> Bool {
  every hazard: HazardId {
    route.shared.has(hazard)
      == (strikes_between(network, hazard, route.working)
        and strikes_between(network, hazard, route.backup))
  }
}

pub spec fn is_sound_route(network: Network, circuit: Circuit, route: Route) -> Bool {
  serves(network, circuit, route.working)
    and serves(network, circuit, route.backup)
    and lists_shared(network, route)
}

pub spec fn has_sound_routes(network: Network, plan: Plan) -> Bool {
  plan.routes.size == network.circuits.size
    and (every i in 0..plan.routes.size {
      if plan.routes[i] is some(route) { is_sound_route(network, network.circuits[i], route) }
    })
}
