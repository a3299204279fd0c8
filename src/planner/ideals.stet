// What each circuit could have if it were alone with the kept paths, which no move can change.
part of planner

type Ideal {
  // none is safer, or as safe with a shorter working path, unless its search gave up
  route: Route?,
  is_safest_at_any_capacity: Bool,
}

fn Ideal.of(outcome: Outcome) -> Ideal {
  Ideal {
    route: outcome.route,
    is_safest_at_any_capacity: outcome.shortages.is_empty() and not outcome.gave_up,
  }
}

fn Planner.ideal_route(edit self, id: CircuitId) -> Route? {
  if not @ideals.has(id) {
    outcome = @kept_only.without(@network, @kept_route(id), @demand(id), others => {
      @searcher.search(@network, others, id, most_shared: none)
    })

    @ideals[id] = Ideal.of(outcome)
  }

  @ideals[id].route
}

// The route that a circuit would have if it were alone with the kept paths, if that's safer than
// the one it has.
fn Planner.safer_route_alone(edit self, id: CircuitId) -> Route? {
  claim if result is not none {
    @routes().get(Int(id)) is some(current) and is_as_safe(result, current)
  }

  if @is_protected(id) or @network.circuits[id].keeps_backup() { return none }

  route = try @ideal_route(id)
  if route.is_safer_than(@placements[id].route) { route } else { none }
}

// If so, all that a search could still find for the circuit is a cheaper backup.
fn Planner.is_on_ideal_path(self, id: CircuitId, route: Route) -> Bool {
  ideal = @ideals.get(id)?.route else return false
  route.working == ideal.working and not ideal.is_safer_than(route)
}

// Whether it's known that no capacity would give a circuit a safer route than it has.
fn Planner.is_safest_at_any_capacity(self, id: CircuitId) -> Bool {
  @ideals.get(id) is some(ideal)
    and ideal.is_safest_at_any_capacity
    and not (ideal.route is some(route) and route.is_safer_than(@placements[id].route))
}
