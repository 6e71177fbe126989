// The terms that the claims about trips use, which give a trip's rules again, a step at a time. The
// last claim here takes a whole trip to state.
part of trip

// A Position with no limit on its turn.
spec data Point { spot: Spot, turn: Int }

spec fn now_in(tonight: Night) -> Point { Point { spot: tonight.spot, turn: tonight.turn } }

spec fn steps_to_take(tonight: Night, call: Call) -> [Step] {
  done = tonight.steps_done(call.script)
  if done < call.script.steps().size { call.script.steps()[done..] } else { [] }
}

// She walks to each step's place, waits there if she's early, and spends a turn on it.
spec fn after_steps(start: Point, steps: [Step], opens: Int) -> Point {
  claim result.turn >= start.turn + steps.size

  (place, _) = steps.first() else return start
  arrives = start.turn + village.turns_between(start.spot, place.spot())
  after_steps(Point { spot: place.spot(), turn: max(arrives, opens) + 1 }, steps[1..], opens)
}

// Where and when she finishes a call, or none if it's skipped.
spec fn end_of(start: Point, tonight: Night, call: Call) -> Point? {
  steps = steps_to_take(tonight, call)
  end = after_steps(start, steps, call.opens)
  if steps.size > 0 and end.turn <= call.closes { end } else { none }
}

spec fn after_calls(tonight: Night, calls: [Call]) -> Point {
  claim result.turn >= tonight.turn

  call = calls.last() else return now_in(tonight)
  start = after_calls(tonight, calls[..calls.size - 1])
  end_of(start, tonight, call) else start
}

// The turn at which the call at this index is done, or none if it's skipped.
pub spec fn done_at(tonight: Night, calls: [Call], index: Int) -> Int? {
  call = try calls.get(index)
  end_of(after_calls(tonight, calls[..index]), tonight, call)?.turn
}

// The turn at which she's home, which may be after dawn.
pub spec fn home_at(tonight: Night, calls: [Call]) -> Int {
  end = after_calls(tonight, calls)
  end.turn + village.turns_between(end.spot, village.home)
}

// Whether these are calls of this night, and none is there twice.
pub spec fn is_trip_in(tonight: Night, calls: [Call]) -> Bool {
  every i in 0..calls.size {
    tonight.calls.has(calls[i]) and every j in 0..i { calls[j].script != calls[i].script }
  }
}

spec fn can_finish(tonight: Night, call: Call) -> Bool {
  end_of(now_in(tonight), tonight, call) is not none
}

spec fn is_step_toward(tonight: Night, goal: Spot, action: Action) -> Bool {
  action is :walk(direction)
    and tonight.spot.next(direction) is some(spot)
    and village.turns_between(spot, goal) == village.turns_between(tonight.spot, goal) - 1
}

spec fn is_next_for(tonight: Night, call: Call, action: Action) -> Bool {
  (place, _) = steps_to_take(tonight, call).first() else return false
  if tonight.spot != place.spot() { return is_step_toward(tonight, place.spot(), action) }
  action == if tonight.turn < call.opens { :wait } else { :join(call.script) }
}

spec fn is_next(tonight: Night, calls: [Call], action: Action) -> Bool {
  index = calls.find_where(call => can_finish(tonight, call))
    else return is_step_toward(tonight, village.home, action)
  is_next_for(tonight, calls[index], action)
}

// Whether she's home, with no call left to do.
pub spec fn is_over(tonight: Night, calls: [Call]) -> Bool {
  tonight.spot == village.home and every call in calls { not can_finish(tonight, call) }
}

// Whether a turn later, every time in the trip's timetable has either come true or stayed the same.
pub spec fn is_on_time(before: Night, after: Night, calls: [Call]) -> Bool {
  home_at(after, calls) == home_at(before, calls)
    and every i in 0..calls.size { is_call_on_time(before, after, calls, i) }
}

spec fn is_call_on_time(before: Night, after: Night, calls: [Call], index: Int) -> Bool {
  call = calls.get(index) else return false
  is_just_finished = steps_to_take(before, call).size > 0 and steps_to_take(after, call).size == 0
  done_at(before, calls, index)
    == if is_just_finished { after.turn } else { done_at(after, calls, index) }
}

spec fn simmers_for(fire: Hearth, turns: Int) -> Bool {
  every turn in 0..turns { hearth.left_alone(fire, turn).pot() is :simmering }
}

spec fn still_ahead(tonight: Night, calls: [Call]) -> [Call] {
  calls.filter(call => tonight.turn < call.closes and steps_to_take(tonight, call).size > 0)
}

// If she leaves the hearth alone until she's home, and then tops up at once unless it's dawn, the
// cakes are burnt just when the outlook said.
pub fn is_burning_foretold(start: Night, actions: [Action]) -> Bool {
  claim result

  var tonight = start
  for index, action in actions {
    invariant tonight.turn == start.turn + index
    invariant tonight.hearth == hearth.left_alone(start.hearth, index)
    invariant tonight.scorched
      == start.scorched + hearth.count_left_alone(start.hearth, :scorching, index)

    if action is :tend(_) { return true }
    tonight.act(action) catch _ { return true }
  }

  if not tonight.is_over() {
    if not tonight.is_at_home() { return true }
    tonight.act(:tend(:top_up)) catch _ {}  // The pot may be full already.
  }

  outlook(start, actions.size).is_burnt == (morning.cakes_of(tonight) is :burnt)
}
