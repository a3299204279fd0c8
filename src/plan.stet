// What the program answers with: the paths of each circuit, and what each link holds for them.
import ./network { CircuitId, HazardId, LinkId, Path, Units }

// A circuit that has no second path has its working path as its backup. The two then share every
// hazard, and the backup needs no spare, so the rules hold with no special case.
pub data Route {
  working: Path,
  backup: Path,
  shared: List<HazardId>,  // what both paths meet between their ends
}

pub fn Route.is_protected(self) -> Bool { @shared.is_empty() }

pub fn Route.has_backup(self) -> Bool { @backup != @working }

// Any route is safer than none.
pub fn Route.is_safer_than(self, other: Route?) -> Bool {
  if other is some(route) { @shared.size < route.shared.size } else { true }
}

// The links on which the backup needs spare. On the others, the circuit has its working units.
pub fn Route.spare_links(self) -> List<LinkId> {
  @backup.links.filter(link => not @working.links.has(link))
}

pub type Status = protected | exposed | unrouted

pub fn Status.of(route: Route?) -> Status {
  claim (result == :protected) == (route is some(found) and found.shared.size == 0)
  claim (result == :unrouted) == (route is none)

  routed = route else return :unrouted
  if routed.is_protected() { :protected } else { :exposed }
}

// What keeps a circuit from having a safer route than it has.
pub type Obstacle =
  | capacity                   // it would have one if the links had more room
  | delay                      // there is one, but it's too slow
  | layout                     // there is none
  | effort                     // a search gave up, so we can't tell
  | capacity_or_effort         // more room would give it one, and so might more effort
  | kept_backup                // another backup would give it one
  | kept_working               // only another working path would
  | kept_working_and_capacity  // it would take both that and more room

pub data Reservation {
  working: Units,
  spare: Units,
  worst: HazardId?,  // a hazard that calls on all of the spare, if there's any
}

pub data Plan {
  routes: List<Route?>,  // one for each circuit, which is none if it couldn't be routed
  reservations: List<Reservation>,  // one for each link
  obstacles: Map<CircuitId, Obstacle> = Map(),  // one for each circuit that isn't protected
}
