// Which hazards a path meets, for the planner. The audit works these out again for itself.
import ./network { HazardId, LinkId, Network, Path }
import ./plan { Route }

// The hazards on a path's links and at the sites between its ends, in the order that it meets them.
pub fn between(network: Network, path: Path) -> Set<HazardId> {
  var met = Set<HazardId>()
  for i, link in path.links {
    if i > 0 { met.extend(network.sites[path.sites[i]].hazards) }
    met.extend(network.links[link].hazards)
  }

  met
}

// The hazards that take out one of a path's ends, and so the whole circuit.
pub fn at_ends(network: Network, path: Path) -> List<HazardId> {
  network.sites[path.sites[0]].hazards + network.sites[path.sites[path.links.size]].hazards
}

// The hazard that takes out this link and nothing else.
pub fn own(network: Network, link: LinkId) -> HazardId {
  network.links[link].hazards.last() else panic("a link's own hazard is listed last")
}

pub fn route_along(network: Network, take working: Path, take backup: Path) -> Route {
  on_backup = between(network, backup)
  shared = between(network, working).keys().filter(hazard => on_backup.has(hazard))
  Route { working, backup, shared }
}

// The hazards that cut the working path and leave the backup whole.
pub fn rerouting(network: Network, route: Route) -> List<HazardId> {
  fatal = route.shared + at_ends(network, route.working)
  between(network, route.working).keys().filter(hazard => not fatal.has(hazard))
}

// How many links and sites each hazard strikes.
pub fn spread(network: Network) -> SideTable<HazardId, Int> {
  var counts = SideTable<HazardId, Int>.filled(network.hazards, 0)
  for link in network.links {
    for hazard in link.hazards { counts[hazard] += 1 }
  }

  for site in network.sites {
    for hazard in site.hazards { counts[hazard] += 1 }
  }

  counts
}
