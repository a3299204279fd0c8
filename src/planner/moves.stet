// Moves one circuit at a time to a better route, with all the others left where they are.
part of planner

// Searches again for a circuit, and moves it only to a route that's safer, or as safe and cheaper.
fn Planner.reconsider(edit self, id: CircuitId) -> Bool {
  claim are_as_safe(@routes(), old @routes())
  claim result or @routes() == old @routes()

  if @network.circuits[id].keeps_backup() { return false }

  current = @assign(id, none)
  fixed_working = if current is some(route) and @is_on_ideal_path(id, route) {
    route.working
  } else {
    none
  }

  outcome =
    @searcher.search(@network, @ledger, id, most_shared: current?.shared.size, fixed_working)

  // If no link turned the search away, the other circuits made no difference.
  if outcome.shortages.is_empty() and not @ideals.has(id) { @ideals[id] = Ideal.of(outcome) }
  @placements[id].shortages = if Status.of(outcome.route) == :protected {
    Set()
  } else {
    take outcome.shortages
  }

  if outcome.route is some(found) and @is_better(id, found, current) {
    @assign(id, found)
    return true
  }

  @assign(id, current)
  false
}

// Neither route may be booked.
fn Planner.is_better(self, id: CircuitId, route: Route, current: Route?) -> Bool {
  other = current else return true
  demand = @demand(id)
  (route.shared.size, @ledger.cost(@network, route, demand))
    < (other.shared.size, @ledger.cost(@network, other, demand))
}

// Reconsiders every circuit in order, and returns whether any of them moved.
fn Planner.sweep(edit self) -> Bool {
  claim are_as_safe(@routes(), old @routes())

  var has_moved = false
  for id in @admitted() {
    if @reconsider(id) { has_moved = true }
  }

  has_moved
}

// A move may leave room for a circuit that had its turn before it.
fn Planner.settle(edit self) {
  claim are_as_safe(@routes(), old @routes())

  // It ends only after a round in which no circuit moved.
  claim last Planner.offer_room returned false

  while @offer_room() {}
}

// Reconsiders each unprotected circuit that may have new room, and returns whether any moved.
fn Planner.offer_room(edit self) -> Bool {
  claim are_as_safe(@routes(), old @routes())
  claim result or @routes() == old @routes()

  var has_moved = false
  for id in @admitted() {
    if not @is_protected(id) and @has_new_room(id) and @reconsider(id) { has_moved = true }
  }

  has_moved
}

// Whether any shortage that a circuit's last search met is over. If not, it needs no other search.
fn Planner.has_new_room(edit self, id: CircuitId) -> Bool {
  if @placements[id].shortages.is_empty() { return false }

  demand = @demand(id)
  @ledger.without(@network, @placements[id].route, demand, others => {
    not others.still_has_all(@placements[id].shortages, demand)
  })
}
