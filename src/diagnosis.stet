// Finds out what keeps a circuit from being protected, by lifting one constraint at a time.
import ./ledger { Ledger }
import ./network { Circuit, Network, Path }
import ./pairs { Answer, Effort }
import ./pathfinder { Atlas, Trip }
import ./plan { Obstacle, Route }
import ./scout { Request, Scout }

// A circuit that isn't protected in the finished plan.
pub data Case {
  network: read Network,
  atlas: read Atlas,
  effort: Effort,
  others: read Ledger,  // has every circuit booked but this one
  circuit: read Circuit,
  route: read Route?,
  was_cut_short: Bool,  // whether any of the planner's attempts for it gave up
  // whether the planner knows that no capacity gives it a safer route that has its kept paths
  is_safest_at_any_capacity: Bool,
}

// Asks in turn whether each of these would give the circuit a safer route, and names the first that
// would:
//   1. another backup for its kept working path
//   2. another pair in place of its kept paths
//   3. more capacity
//   4. a longer delay limit
// If none would, the layout is in the way.
pub fn Case.obstacle(self) -> Obstacle {
  kept_working: read Path? = @circuit.kept?.working

  // The planner may have ruled out the first three already.
  if kept_working is none and @is_safest_at_any_capacity { return @delay_or_layout() }

  trip = @atlas.trip(@circuit.from, @circuit.to, @circuit.max_delay.units)
  var gave_up = @was_cut_short
  if kept_working is not none {
    var scout = Scout(Request { network: @network, ledger: @others, trip, demand: @circuit.demand })
    new_backup =
      pairs.has_safer_route(edit scout, @effort, than: @route, fixed_working: kept_working)
    if new_backup == :yes {
      // A planned backup is only this easy to beat if its own search gave up.
      return if @circuit.keeps_backup() { :kept_backup } else { :effort }
    }

    new_pair = pairs.has_safer_route(edit scout, @effort, than: @route)
    if new_pair == :yes {
      // Nobody should move live traffic while a new backup might still do.
      return if gave_up or new_backup == :unsettled { :effort } else { :kept_working }
    }

    if new_pair == :unsettled { gave_up = true }
  }

  match @has_safer_ignoring_capacity(trip) {
    :yes if gave_up => :capacity_or_effort
    :yes if kept_working is none => :capacity
    // Nobody should order an upgrade without knowing that live traffic has to move as well.
    :yes => match @has_safer_ignoring_capacity(trip, fixed_working: kept_working) {
      :yes => :capacity
      :unsettled => :capacity_or_effort
      :no => :kept_working_and_capacity
    }
    :unsettled => :effort
    :no => @delay_or_layout()
  }
}

// For a circuit that no capacity would give a safer route within its delay limit.
fn Case.delay_or_layout(self) -> Obstacle {
  unhurried = @atlas.trip(@circuit.from, @circuit.to, max_delay: none)
  match @has_safer_ignoring_capacity(unhurried) {
    :yes => :delay
    :unsettled => :effort
    :no => :layout
  }
}

fn Case.has_safer_ignoring_capacity(self, trip: Trip, fixed_working: read Path? = none) -> Answer {
  // An empty ledger isn't enough, since a link may be too small for this circuit alone. But every
  // link has room for a demand of 0.
  ledger = Ledger.new(@network)
  var scout = Scout(Request { network: @network, ledger, trip, demand: 0 })
  pairs.has_safer_route(edit scout, @effort, than: @route, fixed_working)
}
