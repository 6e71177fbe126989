// A trip that she plans: the calls that she means to answer, and when each would be done. Nothing
// here changes the night.
part trip_spec, trip_proofs

import ./clock { Turn }
import ./hearth { Hearth }
import ./morning
import ./night { Action, Night }
import ./schedule { Call }
import ./scripts { Script, Step }
import ./village { Spot }

// Where she is as a turn begins.
pub data Position { spot: Spot, turn: Int }

fn position_in(tonight: Night) -> Position { Position { spot: tonight.spot, turn: tonight.turn } }

// One call's part of a trip: how long she waits for it to open, and where its last step leaves her.
pub data Leg { waits: Int, end: Position }

// Returns none if the call is too late, or has no step left.
fn leg_from(start: Position, tonight: Night, call: Call) -> Leg? {
  spec end = end_of(Point { spot: start.spot, turn: start.turn }, tonight, call)
  claim if result is some(leg) {
    end is some(point) and point.spot == leg.end.spot and point.turn == leg.end.turn
  } else {
    end is none
  }

  steps = tonight.steps_left(call.script)
  (first, _) = try steps.first()
  (last, _) = try steps.last()
  arrives = start.turn + village.distance(start.spot, first.spot())
  begins = max(arrives, call.opens)
  done = begins + scripts.turns_for(steps)
  proof steps_add_up(Point { spot: start.spot, turn: start.turn }, steps, call.opens)
  if done > call.closes { return none }
  Leg { waits: begins - arrives, end: Position { spot: last.spot(), turn: done } }
}

pub data Timetable {
  legs: List<Leg?>,  // One for each call, or none where it's too late.
  home: Turn?,       // When she's back, or none if dawn comes first.
  turns: Size,       // These are only counted until dawn.
}

// Works out a trip that starts now, where she stands, and answers these calls in order.
pub fn timetable(tonight: Night, calls: [Call]) -> Timetable {
  claim result.legs.size == calls.size
  claim every i in 0..calls.size { result.legs[i]?.end.turn == done_at(tonight, calls, i) }
  claim if result.home is some(turn) {
    turn == home_at(tonight, calls)
  } else {
    home_at(tonight, calls) > 120
  }

  claim tonight.turn + result.turns == min(home_at(tonight, calls), 120)

  var legs = List<Leg?>(), at = position_in(tonight)
  for index, call in calls {
    invariant after_calls(tonight, calls[..index]) == Point { spot: at.spot, turn: at.turn }
    invariant every i in 0..index { legs[i]?.end.turn == done_at(tonight, calls, i) }

    leg = leg_from(at, tonight, call)
    if leg is some(taken) { at = taken.end }
    legs.push(leg)
  }

  back = at.turn + village.distance(at.spot, village.home)
  Timetable { legs, home: Turn.of(back), turns: min(back, clock.dawn) - tonight.turn }
}

// Whether she could still finish a call by going straight there.
pub fn is_in_reach(tonight: Night, call: Call) -> Bool {
  claim result == can_finish(tonight, call)

  leg_from(position_in(tonight), tonight, call) is not none
}

// Returns the trip's next walk, wait or step, or none if she's home with no call left to do.
pub fn next_action(tonight: Night, calls: [Call]) -> Action? {
  claim tonight.spot.is_on_lanes()
  claim if result is some(action) {
    is_next(tonight, calls, action) and not is_over(tonight, calls)
  } else {
    is_over(tonight, calls)
  }

  call = calls.first_where(other => is_in_reach(tonight, other))
    else return :walk(try village.way(tonight.spot, village.home))

  (place, _) = tonight.steps_left(call.script)[0]
  if village.way(tonight.spot, place.spot()) is some(direction) { return :walk(direction) }
  if tonight.turn < call.opens { :wait } else { :join(call.script) }
}

pub type Simmer = lasts_the_night | spare(Size) | loses(Size)

// What the pot does while she's away, and whether she'll be too late to save the cakes.
pub data Outlook { simmer: Simmer, scorches: Size, is_burnt: Bool }

pub fn outlook(tonight: Night, turns: Size) -> Outlook {
  spec fire = tonight.hearth

  // What's spare is all the simmer that's left when she's back, and none is lost before then.
  claim if result.simmer is :spare(left) {
    tonight.turn + turns + left < 120
      and simmers_for(fire, turns + left)
      and not simmers_for(fire, turns + left + 1)
  }

  claim (result.simmer is :lasts_the_night) == simmers_for(fire, 120 - tonight.turn)
  claim if result.simmer is :loses(lost) {
    not simmers_for(fire, turns)
      and lost == turns - hearth.count_left_alone(fire, :simmering, turns)
  }

  claim result.scorches == hearth.count_left_alone(fire, :scorching, turns)
  spec total = tonight.scorched + hearth.count_left_alone(fire, :scorching, turns)
  spec comes_home_to_scorching =
    tonight.turn + turns < 120 and hearth.left_alone(fire, turns).pot() is :scorching
  claim result.is_burnt == (total >= 6 or (total == 5 and comes_home_to_scorching))

  forecast = tonight.hearth.forecast().turns
  simmer: Simmer = if tonight.simmers_until_dawn() {
    :lasts_the_night
  } else if forecast >= turns {
    :spare(forecast - turns)
  } else {
    :loses(turns - tonight.hearth.turns_spent(:simmering, turns))
  }

  // Even if she tops up as soon as she's home, the water only goes in as that turn ends.
  untended = if tonight.turn + turns < clock.dawn { turns + 1 } else { turns }
  scorched = tonight.scorched + tonight.hearth.turns_spent(:scorching, untended)
  Outlook {
    simmer,
    scorches: tonight.hearth.turns_spent(:scorching, turns),
    is_burnt: scorched >= morning.turns_to_burn,
  }
}

// The calls that she means to answer, in order.
pub type Trip { pub readonly calls: List<Call> = [] }

pub fn Trip.new() -> Trip { Trip {} }

// Returns the number that a call is shown with, or none if it isn't in the trip.
pub fn Trip.number_of(self, call: Call) -> Int? { @calls.find(call).map(index => index + 1) }

// Returns the timetable if this call were added.
pub fn Trip.timetable_with(self, tonight: Night, call: Call) -> Timetable {
  timetable(tonight, @calls + [call])
}

// Removes a call, or adds it to the end. Returns false if it's too late to be added.
pub fn Trip.toggle(edit self, tonight: Night, call: Call) -> Bool {
  spec before = old @calls
  claim result == (before.has(call) or done_at(tonight, before + [call], before.size) is not none)
  claim @calls
    == if before.find(call) is some(index) {
      before.without(index)
    } else if result {
      before + [call]
    } else {
      before
    }

  if @calls.find(call) is some(index) {
    _ = @calls.remove(index)
    return true
  }

  if @timetable_with(tonight, call).legs[@calls.size] is none { return false }
  @calls.push(call)
  true
}

// Drops the calls that are finished or closed. One that's only too late may yet be rescued.
pub fn Trip.keep_up_with(edit self, tonight: Night) {
  spec before = old @calls
  claim @calls == still_ahead(tonight, before)

  // That changes none of the trip's times.
  claim home_at(tonight, @calls) == home_at(tonight, before)
  claim every i in 0..before.size {
    if done_at(tonight, before, i) is some(turn) {
      index = still_ahead(tonight, before[..i]).size
      @calls.get(index) == before[i] and done_at(tonight, @calls, index) == turn
    }
  } by {
    kept_call_is_on_time(tonight, before, i)
  }

  proof dropped_calls_take_no_time(tonight, before)
  @calls.retain(call => tonight.is_ahead(call))
}
