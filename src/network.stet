// What the engineer lists: hazards, sites, links and the circuits that customers need.

pub type HazardId = index of Network.hazards
pub type SiteId = index of Network.sites
pub type LinkId = index of Network.links
pub type CircuitId = index of Network.circuits

pub type Units = Int where it >= 0
pub type Demand = Int where it >= 1

pub type Milliseconds = Decimal(6)
pub type Delay = Milliseconds where it >= 0

// Anything that one accident can take out. Besides those that the engineer lists, each site and
// each link is a hazard of its own.
pub type Hazard = listed(Text) | site(Text) | link(Text)

// The hazards that take out a site or a link. Its own is always among them.
pub type Exposure = List<HazardId> where it.size > 0

pub data Site { name: Text, hazards: Exposure }

// A link carries traffic both ways, and so does a circuit.
pub data Link {
  name: Text,
  from: SiteId,
  to: SiteId,
  capacity: Units,
  delay: Delay,
  hazards: Exposure,
}

// `links[i]` joins `sites[i]` to `sites[i + 1]`.
pub data Path { sites: List<SiteId>, links: List<LinkId> }

// The paths that a circuit has in service, which no plan may change.
pub data Kept { working: Path, backup: Path? = none }

pub data Circuit {
  name: Text,
  from: SiteId,
  to: SiteId,
  demand: Demand,
  max_delay: Delay,
  kept: Kept? = none,
}

pub fn Circuit.keeps_backup(self) -> Bool { @kept?.backup is not none }

pub data Network {
  hazards: List<Hazard>,
  sites: List<Site>,
  links: List<Link>,
  circuits: List<Circuit>,
}
