// Helpers that let a test write networks and paths by name.
import ./network { HazardId, LinkId, Network, SiteId }
import ./parse
import ./plan { Path }

pub fn network_of(text: Str) -> Network {
  parse.read_network(text) catch bad { panic("line {bad.number}: {bad.problem.message()}") }
}

pub fn site_id(network: Network, name: Str) -> SiteId {
  SiteId(network.sites.find_where(site => site.name == name) else panic("no such site"))
}

pub fn link_id(network: Network, name: Str) -> LinkId {
  LinkId(network.links.find_where(link => link.name == name) else panic("no such link"))
}

// Finds a listed hazard, or else a site's or a link's own.
pub fn hazard_id(network: Network, name: Str) -> HazardId {
  position = network.hazards.find(:listed(name))
    else network.hazards.find(:site(name))
    else network.hazards.find(:link(name))
    else panic("no such hazard")
  HazardId(position)
}

// Reads sites and links in turn, as in "a ab b bc c".
pub fn path_of(network: Network, text: Str) -> Path {
  var path = Path { sites: [], links: [] }
  for i, name in text.words().list() {
    if i % 2 == 0 {
      path.sites.push(site_id(network, name))
    } else {
      path.links.push(link_id(network, name))
    }
  }

  path
}
