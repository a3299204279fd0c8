// Terms for the proofs that no move leaves a circuit less safe.
part of planner

spec fn is_displaced(displaced: [(CircuitId, Route)], i: Int) -> Bool {
  any (id, _) in displaced { Int(id) == i }
}

// Each displaced circuit is listed with the route that it had.
spec fn holds_routes_from(displaced: [(CircuitId, Route)], was: [Route?]) -> Bool {
  every (id, route) in displaced { Int(id) < was.size and was[Int(id)] == route }
}

spec fn differ_only_at(displaced: [(CircuitId, Route)], now: [Route?], was: [Route?]) -> Bool {
  now.size == was.size
    and (every i in 0..was.size { now[i] == was[i] or is_displaced(displaced, i) })
}
