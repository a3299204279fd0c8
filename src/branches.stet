// The families of pairs that pairs.stet searches, and the ways to divide one into smaller ones.
//
// These are all the roles that a hazard can have in a branch:
//   avoided    The working path stays clear of it.
//   met        The working path meets it, so the backup has to stay clear of it.
//   tolerated  Both paths meet it.
//   suspect    It's on the working path that we'd like best, and isn't tolerated.
//   barred     It's a link's own hazard, and the backup stays off that link.
//   harmless   It's at one of the ends or on every path, so it never calls on a backup.
//
// A hazard is shunned by a search for one path that tries to stay clear of it. A working path shuns
// the avoided ones, and a backup shuns the barred ones and whichever others it's asked to.
import ./hazards
import ./network { HazardId, Network, Path }
import ./scout { Candidate, Needs, Scout }

// A family of pairs, and the working path that we'd like best from it.
pub data Branch {
  avoided: List<HazardId> = [],
  met: List<HazardId> = [],
  tolerated: List<HazardId>,
  barred: List<HazardId> = [],
  harmless: Frozen<List<HazardId>>,
  working: Frozen<Candidate>,
  has_one_working: Bool,  // whether all of the family's pairs have this very working path
}

// The family of all pairs, or of all that have this working path. It's none if no path fits.
pub fn all_pairs(edit scout: Scout, fixed_working: read Path?) -> Branch? {
  working = if fixed_working is some(path) {
    scout.request.candidate(path)
  } else {
    try scout.working_path(avoided: [])
  }

  unavoidable = scout.unavoidable_hazards(working.path)
  harmless = Frozen.of(unavoidable + hazards.at_ends(scout.request.network, working.path))
  Branch { tolerated: unavoidable, harmless, working, has_one_working: fixed_working is not none }
}

pub fn Branch.suspects(self) -> List<HazardId> {
  @working.hazards.filter(hazard => not @tolerated.has(hazard))
}

// ## Backups

// A backup needs no room for a hazard that it shares, but we can't steer it through one.
pub type Outlook =
  | hopeful  // it counts on sharing the tolerated hazards, so it may not fit if it misses one
  | sure     // it has room for those too

// The backup has to have room for the hazards that it shuns, and for any that the outlook adds.
pub fn Branch.needs(self, shunned: [HazardId], outlook: Outlook) -> Needs {
  var triggers = shunned + @extra_triggers(outlook)
  triggers.retain(hazard => not @harmless.has(hazard))
  Needs { shunned: shunned + @barred, triggers }
}

fn Branch.extra_triggers(self, outlook: Outlook) -> List<HazardId> {
  match outlook {
    :hopeful => []
    :sure => @working.hazards.filter(hazard => @tolerated.has(hazard))
  }
}

// Some of the suspects that leave the branch no backup between them. All of them together have to.
pub fn Branch.find_conflict(self, edit scout: Scout, outlook: Outlook) -> List<HazardId> {
  // A conflict among the most widespread hazards is the likeliest to come up again.
  blocker = smallest_blocking_set(
    scout.request.trip.widest_first(@met + @suspects().filter(hazard => not @met.has(hazard))),
    chosen => not scout.has_backup(@needs(chosen, outlook)),
  )

  // Otherwise it blocks only the backups of this branch.
  if @barred.is_empty() and @extra_triggers(outlook).is_empty() {
    scout.lessons.add_blocker(blocker)
  }

  blocker.filter(hazard => not @met.has(hazard))
}

// The same, if an earlier try has found some.
pub fn Branch.known_conflict(self, scout: Scout) -> List<HazardId>? {
  scout.lessons.conflict(
    given: @met,
    is_suspect: hazard => @working.meets.has(Int(hazard)) and not @tolerated.has(hazard),
  )
}

// Returns some of the suspects that block between them, none of which could be left out. All of
// them together have to block, and so does anything that includes a set that blocks.
fn smallest_blocking_set(suspects: [HazardId], blocks: fn([HazardId]) -> Bool) -> List<HazardId> {
  var needed = List<HazardId>(), left = suspects.size
  loop {
    enough = left.partition_point(count => not blocks(copy needed + suspects[..count]))
    if enough == 0 { return needed }
    left = enough - 1
    needed.push(suspects[left])
  }
}

// ## Smaller branches

// The branches in which each hazard is the first of the conflict to be avoided or tolerated.
pub fn Branch.split(self, edit scout: Scout, conflict: [HazardId]) -> List<Branch> {
  var children = List<Branch>()
  for i, hazard in conflict {
    met = @met + conflict[..i]
    avoided = @avoided + [hazard]
    if not @has_one_working and scout.working_path(avoided) is some(working) {
      children.push(Branch { ..self, avoided, met, working })
    }

    children.push(Branch { ..self, met, tolerated: @tolerated + [hazard] })
  }

  children
}

// The branches for every backup but this one. Any other stays off one of its links.
pub fn Branch.bar_each_link(self, network: Network, backup: Path) -> List<Branch> {
  backup.links
    .map(link => hazards.own(network, link))
    .filter(own => not @tolerated.has(own))
    .map(own => Branch { ..self, barred: @barred + [own] })
}

// ## The order of branches

// The branches that are waiting for their turn.
pub type Agenda {
  waiting: Heap<Branch>,
  pub readonly has_barred: Bool = false,  // whether any that was added bars a link
}

pub fn Agenda.new(take start: List<Branch>) -> Agenda {
  Agenda { waiting: Heap.of(start, is_more_promising) }
}

pub fn Agenda.next(edit self) -> Branch? { @waiting.pop(is_more_promising) }

pub fn Agenda.add(edit self, take branches: List<Branch>) {
  for branch in take branches {
    if not branch.barred.is_empty() { @has_barred = true }
    @waiting.push(branch, is_more_promising)
  }
}

fn is_more_promising(a: Branch, b: Branch) -> Bool { a.rank() < b.rank() }

// Branches that bar links multiply quickly, so they get only the effort that's left over.
fn Branch.rank(self) -> (Size, Size, Size) {
  (@barred.size, @tolerated.size, @working.path.links.size)
}
