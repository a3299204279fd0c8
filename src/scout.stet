// Finds one path at a time for pairs.stet, which decides what to look for. That asks much the same
// many times, so a scout remembers what it has found.
import bitset { BitSet }
import ./hazards
import ./ledger { Ledger, Shortage }
import ./lessons { Lessons }
import ./network { HazardId, LinkId, Network, Path, Units }
import ./pathfinder { Exit, Price, Trip }
import ./plan { Route }

// A request for `demand` units along a trip, beside all that's booked in the ledger.
pub data Request { network: read Network, ledger: read Ledger, trip: read Trip, demand: Units }

pub fn Request.fits(self, route: Route) -> Bool {
  @ledger.full_link(@network, route, @demand) is none
}

// The units that a route would add, and then its backup's delay. It has to fit.
pub fn Request.price(self, route: Route) -> (i128, i128) {
  delay = route.backup.links.sum(link => i128(@network.links[link].delay.units))
  (@ledger.cost(@network, route, @demand), delay)
}

// A working path and the hazards between its ends, which many branches may share.
pub data Candidate { path: Path, hazards: List<HazardId>, meets: BitSet }

pub fn Request.candidate(self, take path: Path) -> Frozen<Candidate> {
  met = @trip.widest_first(hazards.between(@network, path).keys())
  Frozen.of(Candidate { path, hazards: met, meets: set_of(met) })
}

// What a working path asks of its backup.
pub data Needs {
  shunned: List<HazardId>,   // it should stay clear of these
  triggers: List<HazardId>,  // and have room when any of these strikes
}

// All that has been worked out for one request, which any number of searches may build on.
pub type Scout {
  pub readonly request: Request,
  // All that has turned its paths away. While these last, what they ruled out stays ruled out.
  pub shortages: Set<Shortage> = Set(),
  pub lessons: Lessons = Lessons.new(),
  working_paths: Map<List<HazardId>, Frozen<Candidate>?> = Map(),  // by the hazards that they avoid
}

pub fn Scout.new(take request: Request) -> Scout { Scout { request } }

// A working path takes its demand on every link, so the cheapest has the fewest links.
pub fn Scout.working_path(edit self, avoided: [HazardId]) -> Frozen<Candidate>? {
  key = avoided.sorted()
  if @working_paths.get(key) is some(known) { return known }

  shunned = set_of(avoided)
  path = if avoided.is_empty() {
    // `shortest` is quicker, but it breaks exact ties another way. Most circuits end up on this
    // first path, so using it here would change the plan for a file that nobody has edited.
    @request.trip.cheapest(exit => if @can_work_on(exit, shunned) {
      Price { units: 1 }
    } else {
      none
    })
  } else if @lessons.is_blocked(shunned) {
    none
  } else {
    @request.trip.shortest(exit => @can_work_on(exit, shunned))
  }

  found = path.map(shortest => @request.candidate(shortest))
  if found is some(working) { @lessons.add_detour(working.meets) }
  @working_paths[key] = found
  found
}

fn Scout.can_work_on(edit self, exit: Exit, shunned: BitSet) -> Bool {
  if @request.risks(exit, shunned) > 0 { return false }
  has_room = @request.ledger.free(exit.link) >= @request.demand
  if not has_room { @shortages.add(:working(exit.link)) }
  has_room
}

// Adds the backup that meets no shunned hazard if it can, and then needs the least new spare.
pub fn Scout.route_on(edit self, working: Path, needs: Needs) -> Route {
  // The search comes back to a link many times, so each one's spare is worked out only once.
  var extra_spare = SideTable<LinkId, Units??>.filled(@request.network.links, none)
  for link in working.links { extra_spare[link] = some(some(0)) }

  shunned = set_of(needs.shunned)
  backup = @request.trip.cheapest(exit => {
    units = extra_spare[exit.link]
      else @request.ledger.extra_spare(exit.link, @request.demand, needs.triggers)
    extra_spare[exit.link] = some(units)
    Price { risks: @request.risks(exit, shunned), units: try units }
  }) else panic("the working path itself is open to the backup")

  for link: LinkId, _ in @request.network.links {
    if extra_spare[link] is some(none) {
      @shortages.add(@request.ledger.backup_shortage(link, needs.triggers))
    }
  }

  hazards.route_along(@request.network, working, backup)
}

pub fn Scout.has_backup(edit self, needs: Needs) -> Bool {
  if @lessons.has_detour(needs.shunned) { return true }

  backup = @quickest_backup(needs) else return false
  if backup.links.all(link => @request.ledger.free(link) >= @request.demand) {
    @lessons.add_detour(set_of(hazards.between(@request.network, backup).keys()))
  }

  true
}

// The hazards that every path meets, if it could serve even as a backup.
pub fn Scout.unavoidable_hazards(edit self, any_path: Path) -> List<HazardId> {
  var unavoidable = List<HazardId>(), suspects = hazards.between(@request.network, any_path).keys()
  while suspects.pop() is some(hazard) {
    if @quickest_backup(Needs { shunned: [hazard], triggers: [] }) is some(detour) {
      on_detour = hazards.between(@request.network, detour)
      suspects.retain(suspect => on_detour.has(suspect))
    } else {
      unavoidable.push(hazard)
    }
  }

  unavoidable
}

fn Scout.quickest_backup(edit self, needs: Needs) -> Path? {
  shunned = set_of(needs.shunned)
  @request.trip.quickest(exit => {
    if @request.risks(exit, shunned) > 0 { return false }
    has_room = @request.ledger.free(exit.link) >= @request.demand
      or @request.ledger.extra_spare(exit.link, @request.demand, needs.triggers) is not none
    if not has_room {
      @shortages.add(@request.ledger.backup_shortage(exit.link, needs.triggers))
    }

    has_room
  })
}

// How often an exit meets the shunned hazards, on its link and at the site that it leads to.
fn Request.risks(self, exit: Exit, shunned: BitSet) -> Size {
  on_link = @network.links[exit.link].hazards.count(hazard => shunned.has(Int(hazard)))
  if exit.to == @trip.to { return on_link }
  on_link + @network.sites[exit.to].hazards.count(hazard => shunned.has(Int(hazard)))
}

fn set_of(ids: [HazardId]) -> BitSet { BitSet.of(ids.map(id => Size(Int(id)))) }
