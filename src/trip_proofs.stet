// The lemmas behind the claims about trips.
part of trip

proof fn steps_add_up(start: Point, steps: [Step], opens: Int) {
  require steps.size > 0

  spec arrives = start.turn + village.turns_between(start.spot, steps[0].0.spot())
  claim after_steps(start, steps, opens).turn == max(arrives, opens) + scripts.turns_to_take(steps)
  claim after_steps(start, steps, opens).spot == steps[steps.size - 1].0.spot()

  if steps.size > 1 {
    steps_add_up(
      Point { spot: steps[0].0.spot(), turn: max(arrives, opens) + 1 },
      steps[1..],
      opens,
    )
  }
}

// All that matters to a trip about the turn that an action takes.
spec fn leads_to(before: Night, action: Action, after: Night) -> Bool {
  after.turn == before.turn + 1
    and after.spot
      == if action is :walk(direction) { before.spot.next(direction) } else { before.spot }
    and every script: Script {
      after.steps_done(script)
        == before.steps_done(script) + if action == :join(script) { 1 } else { 0 }
    }
}

// Walking toward one call can't bring another back within reach.
proof fn stays_too_late(before: Night, action: Action, after: Night, call: Call) {
  require before.spot.is_on_lanes(), leads_to(before, action, after), action != :join(call.script)
  require not can_finish(before, call)
  claim not can_finish(after, call)

  spec steps = steps_to_take(before, call)
  if steps.size > 0 {
    steps_add_up(now_in(before), steps, call.opens)
    steps_add_up(now_in(after), steps, call.opens)
    if action is :walk(direction) {
      village.no_short_cut(before.spot, direction, steps[0].0.spot())
    }
  }
}

// The call that she's making for ends where and when it would have.
proof fn ends_the_same(before: Night, action: Action, after: Night, call: Call) {
  require leads_to(before, action, after),
    is_next_for(before, call, action),
    can_finish(before, call)
  claim end_of(now_in(before), before, call)
    == if steps_to_take(after, call).size == 0 {
      now_in(after)
    } else {
      end_of(now_in(after), after, call)
    }
}

proof fn skipped_calls_take_no_time(tonight: Night, calls: [Call], count: Int) {
  require 0 <= count <= calls.size, every i in 0..count { not can_finish(tonight, calls[i]) }
  claim after_calls(tonight, calls[..count]) == now_in(tonight)

  if count > 0 { skipped_calls_take_no_time(tonight, calls, count - 1) }
}

// Once two nights agree on where and when a call ends, they agree on all the later ones.
proof fn later_calls_agree(before: Night, after: Night, calls: [Call], from: Int, count: Int) {
  require 0 <= from <= count <= calls.size
  require after_calls(after, calls[..from]) == after_calls(before, calls[..from])
  require every i in from..calls.size {
    steps_to_take(after, calls[i]) == steps_to_take(before, calls[i])
  }

  claim after_calls(after, calls[..count]) == after_calls(before, calls[..count])

  if count > from { later_calls_agree(before, after, calls, from, count - 1) }
}

pub proof fn next_action_is_on_time(before: Night, action: Action, after: Night, calls: [Call]) {
  require before.spot.is_on_lanes(), is_trip_in(before, calls)
  require is_next(before, calls, action), leads_to(before, action, after)
  claim is_on_time(before, after, calls)

  spec first = calls.find_where(call => can_finish(before, call)) else calls.size

  // The calls before the one that she's making for are skipped, and still will be.
  prove every i in 0..first { not can_finish(after, calls[i]) } by {
    stays_too_late(before, action, after, calls[i])
  }

  prove every i in 0..first { is_call_on_time(before, after, calls, i) }

  skipped_calls_take_no_time(before, calls, first)
  skipped_calls_take_no_time(after, calls, first)

  // That one ends where and when it would have, so the rest do too.
  if first < calls.size {
    ends_the_same(before, action, after, calls[first])
    prove every i in first + 1..calls.size { is_call_on_time(before, after, calls, i) } by {
      later_calls_agree(before, after, calls, first + 1, i)
    }

    later_calls_agree(before, after, calls, first + 1, calls.size)
  }
}

proof fn dropped_calls_take_no_time(tonight: Night, calls: [Call]) {
  claim after_calls(tonight, still_ahead(tonight, calls)) == after_calls(tonight, calls)

  if calls.last() is some(call) {
    spec earlier = calls[..calls.size - 1]
    dropped_calls_take_no_time(tonight, earlier)
  }
}

proof fn kept_call_is_on_time(tonight: Night, calls: [Call], i: Int) {
  require 0 <= i < calls.size

  spec kept = still_ahead(tonight, calls)
  spec index = still_ahead(tonight, calls[..i]).size
  claim if done_at(tonight, calls, i) is some(turn) {
    kept.get(index) == calls[i] and done_at(tonight, kept, index) == turn
  }

  dropped_calls_take_no_time(tonight, calls[..i])
  prove kept == still_ahead(tonight, calls[..i]) + still_ahead(tonight, calls[i..])
  prove kept[..index] == still_ahead(tonight, calls[..i])
}
