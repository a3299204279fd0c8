// Finds a path between two sites that meets a delay limit: the cheapest at the caller's prices, the
// one with the fewest links, or the quickest.
import ./hazards
import ./network { HazardId, LinkId, Network, Path, SiteId }

// One way out of a site. Delays here are in millionths of a millisecond. They're only ever taken
// from the time that's left, so no path can overflow.
pub data Exit { link: LinkId, to: SiteId, delay: Int }

pub type Atlas { exits: SideTable<SiteId, List<Exit>>, spread: SideTable<HazardId, Int> }

pub fn Atlas.new(network: Network) -> Atlas {
  var exits = SideTable<SiteId, List<Exit>>.filled(network.sites, [])
  for id: LinkId, link in network.links {
    exits[link.from].push(Exit { link: id, to: link.to, delay: link.delay.units })
    exits[link.to].push(Exit { link: id, to: link.from, delay: link.delay.units })
  }

  Atlas { exits, spread: hazards.spread(network) }
}

// How much of the limit a path may have used by each site, and still be at `goal` in time. That's
// negative where none can.
fn Atlas.deadlines(self, goal: SiteId, limit: Int, is_timed: Bool) -> SideTable<SiteId, Int> {
  var deadlines = SideTable<SiteId, Int>.filled(@exits.items, -1), queue = Heap<(Int, SiteId)>()
  deadlines[goal] = limit
  queue.push((limit, goal), (a, b) => a.0 > b.0)
  while queue.pop((a, b) => a.0 > b.0) is some((deadline, site)) {
    if deadline < deadlines[site] { continue }
    for exit in @exits[site] {
      earlier = deadline - exit.time(is_timed)
      if earlier <= deadlines[exit.to] { continue }
      deadlines[exit.to] = earlier
      queue.push((earlier, exit.to), (a, b) => a.0 > b.0)
    }
  }

  deadlines
}

// With no delay limit, each link counts as 1, which still steers a search toward its goal.
fn Exit.time(self, is_timed: Bool) -> Int {
  if is_timed { @delay } else { 1 }
}

// The fewest links from each site to `goal`, or none where no links lead there.
fn Atlas.links_to(self, goal: SiteId) -> SideTable<SiteId, Int?> {
  var counts = SideTable<SiteId, Int?>.filled(@exits.items, none), queue = Deque<(SiteId, Int)>()
  counts[goal] = 0
  queue.push_back((goal, 0))
  while queue.pop_front() is some((site, count)) {
    for exit in @exits[site] {
      if counts[exit.to] is not none { continue }
      counts[exit.to] = count + 1
      queue.push_back((exit.to, count + 1))
    }
  }

  counts
}

// What it costs to take an exit. Any number of units is better than one more risk.
pub data Price { risks: Size = 0, units: Int = 0 } where units >= 0

// Two sites and a delay limit, ready for any number of searches.
pub type Trip {
  atlas: read Atlas,
  pub readonly from: SiteId,
  pub readonly to: SiteId,
  is_timed: Bool,
  deadlines: SideTable<SiteId, Int>,
  links_left: SideTable<SiteId, Int?>,
}

pub fn Atlas.trip(self, from: SiteId, to: SiteId, max_delay: Int?) -> Trip {
  is_timed = max_delay is not none
  deadlines = @deadlines(to, limit: max_delay else Int.max_value(), is_timed)
  Trip { atlas: self, from, to, is_timed, deadlines, links_left: @links_to(to) }
}

// Sorts hazards by how many links and sites they strike.
pub fn Trip.widest_first(self, ids: [HazardId]) -> List<HazardId> {
  ids.sorted_by(hazard => -@atlas.spread[hazard])
}

// The last link of a path, and where the step before it is in the trail. The first is at 0.
type Step { site: SiteId, came_by: (LinkId, Size)?, delay: Int }

// The start of a path. `slack` is the time that it has to spare, if it goes on the quickest way.
type Label<Cost> { cost: Cost, slack: Int, step: Size }

fn is_cheaper<Cost: Ordered + Plain>(a: Label<Cost>, b: Label<Cost>) -> Bool {
  if a.cost == b.cost { a.slack > b.slack } else { a.cost < b.cost }
}

// Returns the cheapest path that's in time, and the quickest if several cost the same. An exit
// whose price is none is closed.
pub fn Trip.cheapest(self, price_of: fn(Exit) -> Price?) -> Path? {
  free: (Int, i128) = (0, 0)
  @search(free, (cost, _, exit) => {
    price = try price_of(exit)
    (cost.0 + price.risks, cost.1 + price.units)
  })
}

// The same for the path with the fewest links, by the exits that are open. A label costs only the
// links that it has wasted, so the search heads for the goal.
pub fn Trip.shortest(self, is_open: fn(Exit) -> Bool) -> Path? {
  @search(0, (wasted, site, exit) => {
    if not is_open(exit) { return none }
    wasted + 1 + (try @links_left[exit.to]) - (try @links_left[site])
  })
}

// Labels leave the queue cheapest first, so a site is worth another visit only by a quicker way.
// That also keeps loops out of a path. No exit may lower the cost.
fn Trip.search<Cost: Ordered + Plain>(
  self,
  free: Cost,
  add: fn(Cost, SiteId, Exit) -> Cost?,
) -> Path? {
  var deadlines = copy @deadlines, queue = Heap<Label<Cost>>()
  var trail: List<Step> = [Step { site: @from, came_by: none, delay: 0 }]
  queue.push(Label { cost: free, slack: 0, step: 0 }, is_cheaper)

  while queue.pop(is_cheaper) is some(label) {
    Step { site, delay, .. } = trail[label.step]
    if delay > deadlines[site] { continue }
    if site == @to { return trace_back(trail[label.step], trail) }
    deadlines[site] = delay - 1

    for exit in @atlas.exits[site] {
      time = exit.time(@is_timed)
      if time > deadlines[exit.to] - delay { continue }
      cost = add(label.cost, site, exit) else continue
      queue.push(
        Label { cost, slack: @deadlines[exit.to] - delay - time, step: trail.size },
        is_cheaper,
      )
      trail.push(Step { site: exit.to, came_by: (exit.link, label.step), delay: delay + time })
    }
  }

  none
}

// Returns the quickest path by the exits that are open, if it's in time. With no cost to weigh, a
// site is only worth queueing by a quicker way than any so far.
pub fn Trip.quickest(self, is_open: fn(Exit) -> Bool) -> Path? {
  var deadlines = copy @deadlines, queue = Heap<Start>()
  var trail: List<Step> = [Step { site: @from, came_by: none, delay: 0 }]
  queue.push(Start { slack: 0, step: 0 }, has_more_slack)

  while queue.pop(has_more_slack) is some(start) {
    Step { site, delay, .. } = trail[start.step]
    if delay > deadlines[site] { continue }
    if site == @to { return trace_back(trail[start.step], trail) }
    deadlines[site] = delay - 1

    for exit in @atlas.exits[site] {
      time = exit.time(@is_timed)
      if time > deadlines[exit.to] - delay or not is_open(exit) { continue }
      deadlines[exit.to] = delay + time
      queue.push(
        Start { slack: @deadlines[exit.to] - delay - time, step: trail.size },
        has_more_slack,
      )
      trail.push(Step { site: exit.to, came_by: (exit.link, start.step), delay: delay + time })
    }
  }

  none
}

// A label with no cost.
type Start { slack: Int, step: Size }

fn has_more_slack(a: Start, b: Start) -> Bool { a.slack > b.slack }

fn trace_back(last: Step, trail: [Step]) -> Path {
  var sites: List<SiteId> = [last.site], links = List<LinkId>(), step = last
  while step.came_by is some((link, previous)) {
    step = trail[previous]
    links.push(link)
    sites.push(step.site)
  }

  Path { sites: sites.reversed(), links: links.reversed() }
}
