// Finds the cheapest path between two sites that meets a delay limit.
import ./hazards
import ./network { HazardId, LinkId, Network, Path, SiteId }

// One way out of a site. Delays here are in millionths of a millisecond, and are added up in an
// i128, where no path can overflow.
pub data Exit { link: LinkId, to: SiteId, delay: Int }

pub type Atlas { exits: SideTable<SiteId, List<Exit>>, spread: SideTable<HazardId, Int> }

pub fn Atlas.new(network: Network) -> Atlas {
  var exits = SideTable<SiteId, List<Exit>>.filled(network.sites, [])
  for id: LinkId, link in network.links {
    exits[link.from].push(Exit { link: id, to: link.to, delay: link.delay.units })
    exits[link.to].push(Exit { link: id, to: link.from, delay: link.delay.units })
  }

  Atlas { exits, spread: hazards.spread(network) }
}

// The least delay from each site to `goal`, or none where no links lead there.
fn Atlas.delays_to(self, goal: SiteId) -> SideTable<SiteId, i128?> {
  var delays = SideTable<SiteId, i128?>.filled(@exits.items, none)
  var queue = Heap<(i128, SiteId)>()
  queue.push((0, goal), (a, b) => a < b)
  while queue.pop((a, b) => a < b) is some((delay, site)) {
    if delays[site] is not none { continue }
    delays[site] = delay
    for exit in @exits[site] {
      if delays[exit.to] is none { queue.push((delay + exit.delay, exit.to), (a, b) => a < b) }
    }
  }

  delays
}

// What it costs to take an exit. Any number of units is better than one more risk.
pub data Price { risks: Size = 0, units: Int = 0 } where units >= 0

// Two sites and a delay limit, ready for any number of searches.
pub type Trip {
  atlas: read Atlas,
  pub readonly from: SiteId,
  pub readonly to: SiteId,
  max_delay: i128?,
  delays_left: SideTable<SiteId, i128?>,
}

pub fn Atlas.trip(self, from: SiteId, to: SiteId, max_delay: i128?) -> Trip {
  Trip { atlas: self, from, to, max_delay, delays_left: @delays_to(to) }
}

pub fn Trip.widest_first(self, ids: [HazardId]) -> List<HazardId> {
  ids.sorted_by(hazard => -@atlas.spread[hazard])
}

// The start of a path. `step` leads back through the trail to the trip's first site.
type Label { risks: Int, units: i128, earliest_arrival: i128, delay: i128, step: Step }
type Step { site: SiteId, came_by: (LinkId, Size)? }

fn is_cheaper(a: Label, b: Label) -> Bool {
  (a.risks, a.units, a.earliest_arrival) < (b.risks, b.units, b.earliest_arrival)
}

// Returns the cheapest path that's in time, and the quickest if several cost the same. An exit
// whose price is none is closed.
//
// Labels leave the queue cheapest first, so a site is worth another visit only by a quicker way.
// That also keeps loops out of a path.
pub fn Trip.cheapest(self, price_of: fn(Exit) -> Price?) -> Path? {
  var quickest = SideTable<SiteId, i128?>.filled(@delays_left.items, none)
  var trail = List<Step>(), queue = Heap<Label>()
  start = Step { site: @from, came_by: none }
  queue.push(Label { risks: 0, units: 0, earliest_arrival: 0, delay: 0, step: start }, is_cheaper)

  while queue.pop(is_cheaper) is some(label) {
    site = label.step.site
    if quickest[site] is some(delay) and delay <= label.delay { continue }
    if site == @to { return trace_back(label.step, trail) }
    quickest[site] = label.delay
    here = trail.size
    trail.push(label.step)

    for exit in @atlas.exits[site] {
      delay = label.delay + exit.delay
      if quickest[exit.to] is some(known) and known <= delay { continue }
      earliest_arrival = delay + (@delays_left[exit.to] else continue)
      if @max_delay is some(limit) and earliest_arrival > limit { continue }
      price = price_of(exit) else continue
      step = Step { site: exit.to, came_by: (exit.link, here) }
      queue.push(
        Label {
          risks: label.risks + price.risks,
          units: label.units + price.units,
          earliest_arrival,
          delay,
          step,
        },
        is_cheaper,
      )
    }
  }

  none
}

// Returns the quickest path by the exits that are open, if it's in time.
pub fn Trip.quickest(self, is_open: fn(Exit) -> Bool) -> Path? {
  @cheapest(exit => if is_open(exit) { Price {} } else { none })
}

fn trace_back(last: Step, trail: [Step]) -> Path {
  var sites: List<SiteId> = [last.site], links = List<LinkId>(), step = last
  while step.came_by is some((link, previous)) {
    step = trail[previous]
    links.push(link)
    sites.push(step.site)
  }

  Path { sites: sites.reversed(), links: links.reversed() }
}
