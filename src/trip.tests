import random
import ./scripts { Script }
import ./village { Direction }
import ./walk_helpers { walk_to }

fn call_of(script: Script, opens: Turn, closes: Turn) -> Call { Call { script, opens, closes } }

// When each call is done, or none where it's too late.
fn Timetable.done(self) -> List<Int?> { @legs.map(leg => leg?.end.turn) }

fn timetable_at(turn: Turn, calls: [Call]) -> Timetable {
  var tonight = Night.new(copy calls)
  for _ in 0..turn { tonight.act(:wait) }
  timetable(tonight, calls)
}

test "a trip counts the walk there, each step, the walks between them and the way home" {
  plan = timetable_at(0, [call_of(:couplet, 0, 28)])
  expect plan.done() == [4 + 2 + 7 + 1] and (plan.home, plan.turns) == (17, 17)
  expect timetable_at(9, []) == Timetable { legs: [], home: 9, turns: 0 }
}

test "if she's early, she waits at the call's place" {
  (opens, waits) = each((0, 0), (2, 0), (3, 1), (18, 16))
  plan = timetable_at(0, [call_of(:leaves, opens, 50)])
  expect plan.legs[0]?.waits == waits and plan.turns == 7 + waits
}

test "the last step has to be taken before the call closes" {
  expect timetable_at(0, [call_of(:leaves, 0, 5)]).done() == [5]
  expect timetable_at(0, [call_of(:leaves, 0, 4)]).done() == [none]
  expect timetable_at(0, [call_of(:leaves, 10, 12)]).done() == [none]
}

test "a call that's too late is skipped, and costs the others nothing" {
  plan = timetable_at(0, [call_of(:leaves, 0, 9), call_of(:boat, 0, 9), call_of(:bell, 0, 11)])
  expect plan.done() == [5, none, 11] and plan.turns == 14
}

test "a trip is only counted until dawn, and one that ends just then isn't cut short" {
  (start, home, turns) = each((100, Turn.of(119), 19), (101, Turn.of(120), 19), (102, none, 18))
  plan = timetable_at(start, [call_of(:melon, 86, 114)])
  expect (plan.home, plan.turns) == (home, turns)
}

// Returns the turns that she waited, and fails if the call closes first.
fn answer(edit tonight: Night, call: Call) -> Int {
  var waits = 0
  while tonight.next_step(call.script) is some((place, _)) {
    walk_to(edit tonight, place)
    while tonight.turn < call.opens {
      tonight.act(:wait)
      waits += 1
    }

    tonight.act(:join(call.script))
  }

  waits
}

// A slow model of a timetable. She acts each call out on a copy of the night.
fn acted_out(start: Night, calls: [Call]) -> Timetable {
  var tonight = copy start, legs = List<Leg?>()
  for call in calls {
    var trial = copy tonight
    waits = answer(edit trial, call) catch _ {
      legs.push(none)
      continue
    }

    tonight = trial
    legs.push(Leg { waits, end: Position { spot: tonight.spot, turn: tonight.turn } })
  }

  walk_to(edit tonight, :home) catch _ {}
  home: Turn? = if tonight.is_at_home() { tonight.turn } else { none }
  Timetable { legs, home, turns: tonight.turn - start.turn }
}

// She wanders for some of the night, and begins some of the calls that she comes across.
fn wandered(number: u32, edit rng: random.Rng) -> Night {
  var tonight = Night.new(schedule.for_night(number))
  for _ in 0..rng.below(clock.dawn) {
    here = Script.all.first_where(script => tonight.place_to_join(script) is not none)
    if here is some(script) and rng.below(2) == 0 {
      tonight.act(:join(script))
    } else {
      tonight.act(:walk(Direction.all[rng.below(4)])) catch _ { tonight.act(:wait) }
    }
  }

  tonight
}

test "a timetable is what happens when the trip is acted out" (number: u32, seed: u32) {
  var rng = random.new(seed)
  tonight = wandered(number, edit rng)
  var calls = tonight.calls_ahead().filter(_ => rng.below(2) == 0)
  if rng.below(2) == 0 { rng.shuffle(edit calls) }
  expect timetable(tonight, calls) == acted_out(tonight, calls)
}
