// Makes room for one circuit by moving others out of its way.
part of planner

// Gives a circuit the route that it would have if it were alone, by moving the circuits that are
// in the way. If any of those would end up less safe, everything is put back.
fn Planner.make_room(edit self, id: CircuitId) -> Bool {
  claim are_as_safe(@routes(), old @routes())
  claim result or @routes() == old @routes()

  ideal = @safer_route_alone(id) else return false
  current = @assign(id, none)
  var displaced = List<(CircuitId, Route)>()
  spec was = (old @routes()).with_item_at(Int(id), none)
  while @ledger.full_link(@network, ideal, @demand(id)) is some(link) {
    invariant holds_routes_from(displaced, was) and differ_only_at(displaced, @routes(), was)
    invariant every i in 0..was.size { @routes()[i] == was[i] or not @has_planned_path(i) }

    other = @last_user(link)
    staying = @kept_route(other)
    displaced.push((other, @assign(other, staying) else panic("a link's user has a route")))
  }

  @assign(id, ideal)
  displaced.sort_by(((other, _)) => other)
  attempt = @searcher.begin_attempt(id)
  if @reroute_as_safely(displaced) {
    _ = @reconsider(id)  // Another backup may need less spare, now that it isn't alone.
    return true
  }

  // Had it got its ideal route, a give-up would have cost it nothing.
  @searcher.end_attempt(attempt)
  @assign(id, none)
  for (other, _) in displaced { @assign(other, none) }

  spec to_restore = displaced
  for at, (other, route) in take displaced {
    invariant differ_only_at(to_restore[at..], @routes(), was)

    @assign(other, route)
  }

  @assign(id, current)
  false
}

// Stops at the first circuit that can't be made as safe as it was.
fn Planner.reroute_as_safely(edit self, displaced: [(CircuitId, Route)]) -> Bool {
  claim differ_only_at(displaced, @routes(), old @routes())
  claim if result {
    every i in 0..@routes().size {
      if is_displaced(displaced, i) {
        any (id, previous) in displaced { Int(id) == i and is_as_safe(@routes()[i], previous) }
      }
    }
  }

  for (id, previous) in displaced {
    @assign(id, none)  // A kept working path is still booked.
    outcome = @searcher.search(@network, @ledger, id, most_shared: previous.shared.size)
    route = take outcome.route else return false
    if previous.is_safer_than(route) { return false }
    @assign(id, route)
  }

  true
}

// The last circuit that has a path on the link and doesn't keep it. Working paths go first, since
// moving one is sure to free units, and a backup's may be pooled.
fn Planner.last_user(self, link: LinkId) -> CircuitId {
  claim @has_planned_path(Int(result))

  ids = @admitted()
  ids.last_where(id => @has_planned_working(id, link))
    else ids.last_where(id => @has_planned_spare(id, link))
    else panic("the route fits beside the kept paths, so a link that's full has another user")
}

fn Planner.has_planned_working(self, id: CircuitId, link: LinkId) -> Bool {
  route = @placements[id].route else return false
  @network.circuits[id].kept is none and route.working.links.has(link)
}

fn Planner.has_planned_spare(self, id: CircuitId, link: LinkId) -> Bool {
  route = @placements[id].route else return false
  not @network.circuits[id].keeps_backup()
    and route.backup.links.has(link)
    and not route.working.links.has(link)
}
