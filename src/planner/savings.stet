// Saves units once every circuit has been admitted.
part of planner

// Each sweep takes as long as the first, and saves less than the one before.
const max_final_sweeps = 3

// Moves circuits to cheaper routes. A longer file wouldn't make these moves, and so could lose any
// status that they won. If they'd change one, or pass a circuit over, the plan stays as it is.
fn Planner.save_units(edit self) {
  claim are_as_safe(@routes(), old @routes())
  claim @statuses() == (old self).statuses()

  before = copy @placements
  if not @try_final_sweeps() or @is_any_passed_over() { @restore(before) }
}

// Sweeps until little more would be saved, or stops and returns false once a status has changed.
fn Planner.try_final_sweeps(edit self) -> Bool {
  // These moves may leave room too, so it ends only once no unprotected circuit takes any.
  claim if result { last Planner.offer_room returned false }
  claim are_as_safe(@routes(), old @routes())

  statuses = @statuses()
  for _ in 0..max_final_sweeps {
    if not @sweep() { break }
    if @statuses() != statuses { return false }
  }

  @settle()
  @statuses() == statuses
}
