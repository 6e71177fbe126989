// A trip that she plans: the calls that she means to answer, and when each would be done. Nothing
// here changes the night.
import ./clock { Turn }
import ./night { Night }
import ./schedule { Call }
import ./scripts
import ./village { Spot }

// Where she is as a turn begins.
pub data Position { spot: Spot, turn: Int }

fn position_in(tonight: Night) -> Position { Position { spot: tonight.spot, turn: tonight.turn } }

// One call's part of a trip: how long she waits for it to open, and where its last step leaves her.
pub data Leg { waits: Int, end: Position }

// Returns none if the call is too late, or has no step left.
fn leg_from(start: Position, tonight: Night, call: Call) -> Leg? {
  steps = tonight.steps_left(call.script)
  (first, _) = try steps.first()
  (last, _) = try steps.last()
  arrives = start.turn + village.distance(start.spot, first.spot())
  begins = max(arrives, call.opens)
  done = begins + scripts.turns_for(steps)
  if done > call.closes { return none }
  Leg { waits: begins - arrives, end: Position { spot: last.spot(), turn: done } }
}

pub data Timetable {
  legs: List<Leg?>,  // One for each call, or none where it's too late.
  home: Turn?,       // When she's back, or none if dawn comes first.
  turns: Size,       // These are only counted until dawn.
}

// Works out a trip that starts now, where she stands, and answers these calls in order.
pub fn timetable(tonight: Night, calls: [Call]) -> Timetable {
  var legs = List<Leg?>(), at = position_in(tonight)
  for call in calls {
    leg = leg_from(at, tonight, call)
    if leg is some(taken) { at = taken.end }
    legs.push(leg)
  }

  back = at.turn + village.distance(at.spot, village.home)
  Timetable { legs, home: Turn.of(back), turns: min(back, clock.dawn) - tonight.turn }
}
