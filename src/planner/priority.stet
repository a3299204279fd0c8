// A move may free room that a circuit could use if those below it weren't there. Unless it then
// gets that room, it has been passed over, and the move has to be undone.
part of planner

// Whether some circuit could have a better status beside just the kept paths and those above it.
fn Planner.is_any_passed_over(edit self) -> Bool {
  var above = copy @kept_only
  for id in @admitted() {
    if @network.circuits[id].keeps_backup() { continue }
    if @is_passed_over(id, edit above) { return true }
    above.rebook(@network, from: @kept_route(id), to: @placements[id].route, @demand(id))
  }

  false
}

// `above` has the routes of the circuits above this one, and the kept paths of all the rest.
fn Planner.is_passed_over(edit self, id: CircuitId, edit above: Ledger) -> Bool {
  // Most circuits need no search, since they'd do no better alone, or still lack the same room.
  status = Status.of(@placements[id].route)
  ideal = @safer_route_alone(id) else return false
  if Status.of(ideal) == status { return false }

  demand = @demand(id)
  above.without(@network, @kept_route(id), demand, others => {
    if others.still_has_all(@placements[id].shortages_above, demand) { return false }

    most_shared: Int? = if status == :exposed { 0 } else { none }
    Outcome { route, shortages, .. } = @searcher.search(@network, others, id, most_shared)
    @placements[id].shortages_above = shortages
    route is some(found) and (status == :unrouted or found.is_protected())
  })
}
