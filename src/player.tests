// Whole nights, played by a careful but unimaginative player. She adds whichever piece or two give
// the most simmer for the least scarce fuel, answers one call on each trip, and never uses the
// tongs.
import ./morning
import ./night { Action, Night }
import ./schedule { Call }
import ./scripts { Script }
import ./stack { Fuel }
import ./village { Spot }

// Returns the night after these actions, or none if one of them is refused.
fn after(tonight: Night, actions: [Action]) -> Night? {
  var trial = copy tonight
  for action in actions {
    trial.act(action) catch _ { return none }
  }

  trial
}

fn simmer_left(tonight: Night) -> Int { tonight.hearth.forecast().turns }

fn best_addition(tonight: Night) -> Night? {
  var handfuls = Fuel.all.map(fuel => copy [fuel][..])
  for lower in Fuel.all {
    for upper in Fuel.all { handfuls.push([lower, upper]) }
  }

  now = simmer_left(tonight)
  var best: Night? = none, best_value = 0
  for column in 0..stack.width {
    for handful in handfuls {
      trial = after(tonight, handful.map(fuel => Action.tend(:lay(fuel, column)))) else continue
      cost = handful.sum(fuel => 1 + 1000 / tonight.woodpile.count(fuel))
      value = 1000 * (simmer_left(trial) - now) / cost
      if value > best_value { (best, best_value) = (trial, value) }
    }
  }

  best
}

// Returns the night with a fire that will simmer this long, if she can build one.
fn stoked(tonight: Night, turns: Int) -> Night? {
  var trial = copy tonight
  while simmer_left(trial) < turns { trial = try best_addition(trial) }
  trial
}

fn walk(edit actions: List<Action>, edit spot: Spot, to: Spot) {
  while village.way(spot, to) is some(direction) {
    actions.push(:walk(direction))
    spot = spot.next(direction) else panic("the way follows a lane")
  }
}

fn round_trip(script: Script) -> List<Action> {
  var actions = List<Action>(), spot = village.home
  for (place, _) in script.steps() {
    walk(edit actions, edit spot, place.spot())
    actions.push(:join(script))
  }

  walk(edit actions, edit spot, village.home)
  actions
}

fn after_a_trip(tonight: Night, trips: [List<Action>]) -> Night? {
  for trip in trips {
    if after(tonight, trip) is none { continue }
    if stoked(tonight, trip.size + 1) is some(ready) { return after(ready, trip) }
  }

  none
}

pub fn play(calls: [Call]) -> Night {
  trips = calls.map(call => round_trip(call.script))
  var tonight = Night.new(copy calls)
  while not tonight.is_over() {
    if after_a_trip(tonight, trips) is some(back) { tonight = back }
    tonight = stoked(tonight, 7) else stoked(tonight, 2) else tonight
    tonight = after(tonight, [:tend(:top_up)]) else after(tonight, [:wait]) else tonight
  }

  tonight
}

test "the woodpile alone is enough to cook the cakes" {
  expect morning.cakes_of(play([])) == :perfect
}

// Calls don't get in each other's way, so trying each one alone covers every night.
test "any call can be answered without spoiling the cakes, whenever it opens" {
  set_time_limit(120s)
  var calls = List<Call>()
  for number in 0..200 {
    for call in schedule.for_night(u32(number)) { calls.push_unique(call) }
  }

  // Seven errands and five stories, each at each of their kind's times, and the bell.
  expect calls.size == 7 * 7 + 5 * 5 + 1
  for call in calls {
    dawn = play([call])
    expect (call, dawn.next_step(call.script) is none, morning.cakes_of(dawn))
      == (call, true, :perfect)
  }
}

test "a night has room for many visits" {
  dawn = play(schedule.for_night(u32(each(1..=10))))
  expect morning.cakes_of(dawn) == :perfect
  expect morning.record(dawn).count(entry => entry.is_finished()) >= 6
}
