// What one search has learned about the hazards that a backup can stay clear of. Where a few
// hazards are widespread, most of its branches turn on the same few facts.
import bitset { BitSet }
import ./network { HazardId }

pub type Lessons {
  blockers: List<List<HazardId>>,  // no backup with room for all of one of these stays clear of it
  detours: List<BitSet>,           // the hazards on paths that have room for any backup
}

pub fn Lessons.new() -> Lessons { Lessons { blockers: [], detours: [] } }

pub fn Lessons.add_blocker(edit self, take blocker: List<HazardId>) { @blockers.push(blocker) }

pub fn Lessons.add_detour(edit self, take met: BitSet) { @detours.push(met) }

// Whether a backup is known to stay clear of all of these.
pub fn Lessons.has_detour(self, shunned: [HazardId]) -> Bool {
  @detours.any(met => not shunned.any(hazard => met.has(Int(hazard))))
}

// Whether it's known that none does.
pub fn Lessons.is_blocked(self, shunned: BitSet) -> Bool {
  @blockers.any(blocker => blocker.all(hazard => shunned.has(Int(hazard))))
}

// The fewest of the suspects that are known to block, together with the hazards that are `given`.
pub fn Lessons.conflict(
  self,
  given: [HazardId],
  is_suspect: fn(HazardId) -> Bool,
) -> List<HazardId>? {
  var smallest: List<HazardId>? = none
  for blocker in @blockers {
    if not blocker.all(hazard => is_suspect(hazard) or given.has(hazard)) { continue }
    if smallest is some(known) and known.size <= blocker.count(hazard => not given.has(hazard)) {
      continue
    }

    smallest = blocker.filter(hazard => not given.has(hazard))
  }

  smallest
}
