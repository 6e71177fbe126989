// When each neighbor needs help, and when each story is told. This differs from night to night.
import random
import ./clock { Turn }
import ./scripts { Script }

// A call's steps can be taken in the turns from `opens` up to, but not including, `closes`.
pub data Call { script: Script, opens: Turn, closes: Turn }

pub fn Call.is_open(self, turn: Turn) -> Bool { @opens <= turn < @closes }

const turns_open = 28

// These are spread out so that there's always somewhere to go, and never time for everything.
const errand_openings: [Turn] = [0, 4, 18, 34, 52, 66, 80]
const story_openings: [Turn] = [0, 22, 42, 64, 86]

const midnight_bell = Call { script: :bell, opens: 47, closes: 53 }

fn deal(edit rng: random.Rng, take hand: List<Script>, openings: [Turn]) -> List<Call> {
  require hand.size == openings.size

  rng.shuffle(edit hand)
  List.filled_by(hand.size, i => Call {
    script: hand[i],
    opens: openings[i],
    closes: openings[i] + turns_open,
  })
}

// Returns a call for every script, in the order that they open.
pub fn for_night(number: u32) -> List<Call> {
  var rng = random.new(number)
  errands = Script.all.filter(script => not script.is_story() and script is not :bell)
  stories = Script.all.filter(script => script.is_story())
  var calls = deal(edit rng, errands, errand_openings)
  calls += deal(edit rng, stories, story_openings)
  calls.push(midnight_bell)
  calls.sorted_by(call => call.opens)
}

test "every night has each script once" (number: u32) {
  calls = for_night(number)
  expect Script.all.all(script => calls.count(call => call.script == script) == 1)
}

// player.tests wins each of these calls, so a night that had any other might not be winnable.
test "every night's calls keep to the same hours, and are listed as they open" (number: u32) {
  calls = for_night(number)
  errands = calls.filter(call => not call.script.is_story() and call.script is not :bell)
  stories = calls.filter(call => call.script.is_story())
  expect errands.map(call => call.opens) == [0, 4, 18, 34, 52, 66, 80]
  expect stories.map(call => call.opens) == [0, 22, 42, 64, 86]
  expect (errands + stories).all(call => call.closes == call.opens + 28)
  expect calls.map(call => call.opens).is_sorted()

  bell = calls.first_where(call => call.script is :bell) else panic("no bell")
  expect clock.time_of(bell.opens) == "23:55" and clock.time_of(bell.closes) == "00:25"
}

test "every call is open for long enough to take all of its steps" (number: u32) {
  for call in for_night(number) {
    expect call.opens + scripts.turns_for(call.script.steps()) <= call.closes
  }
}

test "a night's number decides its schedule" {
  expect for_night(1) == for_night(1) and for_night(1) != for_night(2)
}
