// Gives each circuit its turn. Nothing that's done for one depends on those below it, apart from
// their kept paths.
part of planner

// Adds the next circuit, and leaves a plan that would do if the file ended there.
fn Planner.admit(edit self, circuit: Circuit) {
  claim are_as_safe(@routes(), old @routes())

  id = @enroll(circuit)
  attempt = @searcher.begin_attempt(id)
  _ = @reconsider(id)
  @placements[id].shortages_above = @placements[id].shortages
  if @safer_route_alone(id) is not none {
    before = copy @placements
    if @make_room(id) or @repack_for(id) {
      @settle()
      if @is_any_passed_over() { @restore(before) }
    }
  }

  @searcher.end_attempt(attempt)
}

// Adds a circuit that has only the paths that it keeps, which are booked already.
fn Planner.enroll(edit self, circuit: Circuit) -> CircuitId {
  @network.circuits.push(circuit)
  @placements.push(Placement { route: kept.route(@network, circuit) })
  CircuitId(@network.circuits.size - 1)
}

// If a new circuit lacks capacity, goes over all of them again, since an early one couldn't pool
// its spare with those that came later. That's slow, so it then waits until there are half as many
// again. Returns whether any circuit moved.
fn Planner.repack_for(edit self, newest: CircuitId) -> Bool {
  claim are_as_safe(@routes(), old @routes())

  count = @network.circuits.size
  if count < @next_repack or @safer_route_alone(newest) is none { return false }
  @next_repack = count + count / 2

  var has_moved = @sweep()
  for id in @admitted() {
    if @make_room(id) { has_moved = true }
  }

  has_moved
}
