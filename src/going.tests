// Going on a trip with g, and whether it turns out as the screen said.
import random
import ./app { App }
import ./clock
import ./paint { Ink }
import ./screen_helpers { down, ink_of, left, render, right, up }
import ./scripts { Script }
import ./trip_helpers { drying_fire, first_fire, line_in, planned, second_fire, timing_in }
import ./village

// This one boils the pot dry too, but goes out sooner.
const brief_drying_fire = "32" + (right + "22").repeat(2) + (right + "32").repeat(2)

// Once the first fire has died, an ember lights one that boils the pot dry.
const late_drying_fire =
  left + left + "e1" + (right + "22").repeat(2) + (right + "32").repeat(2) + "1"

// The couplet is planned, and she's back at a fire with 3 turns to spare.
fn ready_to_go() -> App {
  var app = planned("", [:couplet])
  _ = render(edit app, "p" + first_fire)
  app
}

// Returns the number that follows some words in the trip line, or 0 if they aren't there.
fn number_after(line: Str, words: Str) -> Int {
  rest = line.cut_text(words).1 else return 0
  rest.words().first()?.trim_suffix(",").to_int() else panic("no number in {line}")
}

// She builds some fire and plans some calls. Then she strays, so that calls are left half done or
// become too late, and plans some more.
fn after_some_play(number: u32, edit rng: random.Rng) -> App {
  var app = App.new(number)
  fires = ["", first_fire, first_fire + "1", drying_fire]
  idle = if rng.below(2) == 0 { " ".repeat(rng.below(100)) + second_fire } else { "" }
  _ = render(edit app, idle + fires[rng.below(fires.size)])
  strays = ["g", "ggggg", " ", "h", up, right, "\r"]
  for _ in 0..=rng.below(3) {
    for _ in 0..rng.below(6) { _ = render(edit app, strays[rng.below(strays.size)]) }
    _ = render(
      edit app,
      "p" + List.filled_by(3, _ => down.repeat(rng.below(3)) + "\r").join("") + "p",
    )
  }

  _ = render(edit app, " ".repeat(rng.below(12)) + "p")
  app
}

// Presses only g, from the trip page, and compares the night with all that the screen said.
fn expect_trip_to_come_true(edit app: App) {
  if app.trip.calls.is_empty() { return }
  screen = render(edit app, "")
  (start, calls) = (app.night, app.trip.calls)
  line = line_in(screen)
  turns = number_after(line, "Trip ")
  for _ in 0..turns { app.press(:char('g')) }

  end = app.night
  expect end.turn == start.turn + turns
  expect line.contains("home {clock.time_of(end.turn)}:") == end.is_at_home()
  expect line.contains("out at dawn:") == (end.is_over() and not end.is_at_home())
  expect number_after(line, "loses ") == turns - (end.cooked - start.cooked)
  expect number_after(line, "scorches ") == end.scorched - start.scorched

  // She tops up as soon as she's home. At dawn, w does nothing.
  var topped_up = App { ..app, screen: :scene(:yard) }
  topped_up.press(:char('w'))
  expect line.contains("burnt!") == (topped_up.night.scorched >= 6)

  var skipped = 0
  for call in calls {
    timing = timing_in(screen, call.script).cut(',').0
    if end.next_step(call.script) is none {
      last = end.visits.last_where(visit => visit.script == call.script) else panic("no visit")
      expect timing == "done {clock.time_of(last.turn + 1)}"
    } else {
      expect timing == "too late" and end.steps_done(call.script) == start.steps_done(call.script)
      skipped += 1
    }
  }

  expect line.ends_with(", {skipped} too late") == (skipped > 0)
  app.press(:char('g'))
  expect app.night == end

  // She waits until a turn fails to count, or until dawn.
  while not app.night.is_over() and app.night.cooked - start.cooked == app.night.turn - start.turn {
    app.press(:char(' '))
  }

  simmered = app.night.cooked - start.cooked
  lasted = start.turn + simmered == clock.dawn
  expect line.contains(": enough for the night") == lasted
  if not lasted and not line.contains("loses") {
    expect line.contains(": {simmered - turns} to spare")
  }
}

test "g takes her through the trip and home, and then spends nothing" {
  var app = ready_to_go()
  screen = render(edit app, "g".repeat(17))
  expect screen.starts_with(" 21:25") and screen.contains("Cooked 17/")
  expect screen.contains("husks ×28") and screen.contains("Simmers 3 turns")
  expect screen.contains("You're back at the pot.") and line_in(screen) == ""

  home = app.night
  expect render(edit app, "g").contains("You're home, with no call left to do.")
    and app.night == home
  expect render(edit app, " ".repeat(120)).contains("20:20  Scholar  Took Bà Nụ her couplet")
}

test "the other keys work along the way, and the trip line follows them" {
  var app = ready_to_go()
  screen = render(edit app, "ggggg")
  expect line_in(screen) == "Trip 12 turns, home 21:25: 3 to spare"
  expect screen.contains("The old scholar's hands are too cold")
  expect line_in(render(edit app, " ")) == "Trip 12 turns, home 21:30: 2 to spare"
  expect line_in(render(edit app, "\r")) == "Trip 11 turns, home 21:30: 2 to spare"
}

test "g works on all three screens, and then shows the lanes, or the fire if she's home" {
  keys = each("", "\t", "p", "\tp")
  var app = ready_to_go()
  expect render(edit app, keys + "g").contains("a step toward home") and app.night.turn == 1
  expect render(edit app, "p\rp" + keys + "g").contains("Woodpile") and app.night.turn == 2
  expect render(edit app, keys + "g").contains("Woodpile") and app.night.turn == 2
}

test "g waits at the call's place until it opens" {
  var app = planned("", [:leaves])
  expect render(edit app, "g".repeat(18)).contains("Five minutes pass.")
  expect app.night.spot == village.Place.well.spot() and app.night.visits.is_empty()
  expect render(edit app, "g").contains("has washed four")
}

test "g skips a call that's too late, and breaks ties between walks as h does" {
  var app = planned("", [:boat, :stove])
  _ = render(edit app, " ".repeat(10) + "g".repeat(10))
  var by_hand = copy app
  for _ in 0..7 { expect render(edit app, "g") == render(edit by_hand, "h") }
  expect app.night.is_at_home() and app.night.visits.all(visit => visit.script is :boat)
}

test "dawn cuts a trip short, g does nothing in the morning, and the next night has no trip" {
  var app = planned(" ".repeat(102), [:melon])
  morning = render(edit app, "g".repeat(18))
  expect morning.contains("Heard how Mai An Tiêm") and render(edit app, "g") == morning
  expect line_in(render(edit app, each("r", "n"))) == "" and app.trip.calls.is_empty()
}

test "a trip that scorches the pot does so as it said" {
  var app = planned(drying_fire, [:stove, :boat])
  screen = render(edit app, "g".repeat(26))
  expect app.night.is_at_home() and screen.contains("Cooked 20/")
  expect screen.contains("Scorched 2/6")
}

test "a trip says burnt! if even topping up at once would be the sixth scorching turn" {
  var app = planned(drying_fire + "   ", [:stove, :boat])
  expect line_in(render(edit app, "")) == "Trip 26 turns, home 22:25: loses 9, scorches 5, burnt!"
  halfway = render(edit app, "g".repeat(13))
  expect line_in(halfway) == "Trip 13 turns, home 22:25: loses 9, scorches 5, burnt!"
  expect render(edit app, "g".repeat(13)).contains("Scorched 5/6") and app.night.is_at_home()
  expect render(edit app, "w").contains("Scorched 6/6")
}

test "it doesn't say burnt! if topping up is only the fifth" {
  var app = planned(drying_fire + "  ", [:stove, :boat])
  expect line_in(render(edit app, "")) == "Trip 26 turns, home 22:20: loses 8, scorches 4"
  expect render(edit app, "g".repeat(26) + "w").contains("Scorched 5/6")
}

test "it doesn't say burnt! if the fire is out after five scorching turns" {
  var app = planned(brief_drying_fire + "   ", [:stove, :boat])
  expect line_in(render(edit app, "")) == "Trip 26 turns, home 22:25: loses 9, scorches 5"
  expect render(edit app, "g".repeat(26) + "w").contains("Scorched 5/6")
}

test "it doesn't say burnt! if dawn comes after five scorching turns" {
  var app = planned(" ".repeat(97) + late_drying_fire + "   ", [:melon])
  expect line_in(render(edit app, "")) == "Trip 19 turns, home 06:00: loses 7, scorches 5"
  expect render(edit app, "g".repeat(19)).contains("Wet rice in a leaf")
  expect app.night.hearth.pot() is :scorching
}

test "if she presses only g, all that the screen says comes true" (number: u32, seed: u32) {
  var rng = random.new(seed)
  var app = after_some_play(number, edit rng)
  expect_trip_to_come_true(edit app)
}

// Random play seldom sets out this late.
test "a trip comes true as dawn draws near, with a fire or without" {
  waits = " ".repeat(each(96..=102) - 3)
  var app = planned(waits + each("   ", second_fire), [:melon])
  expect app.trip.calls.size == 1
  expect_trip_to_come_true(edit app)
}

// Nor does it often end a trip within a turn of burning the cakes.
test "a trip comes true as the pot boils dry, however much of that is before she sets out" {
  set_time_limit(120s)
  fire = each(drying_fire, brief_drying_fire)
  var app = planned(fire, each([Script.stove, :boat][..], [:leaves]))
  _ = render(edit app, " ".repeat(each(0..=32)))
  expect_trip_to_come_true(edit app)
}

test "a trip comes true as the pot boils dry close to dawn" {
  var app = planned(" ".repeat(each(95..=98)) + late_drying_fire, [:melon])
  _ = render(edit app, " ".repeat(each(1..=4)))
  expect app.trip.calls.size == 1
  expect_trip_to_come_true(edit app)
}

// The top rows judge the same simmer once she has left, and the trip line mustn't be more hopeful.
test "the trip line is green just when the trip will need no hurry" {
  (start, script) = each(
    (first_fire, Script.couplet),
    ("32" + (right + "32").repeat(4), Script.boat),
    (" ".repeat(93) + second_fire, Script.melon),
    (" ".repeat(97) + second_fire, Script.melon),
  )
  var app = planned(start, [script])
  line = line_in(render(edit app, " ".repeat(each(0..=12))))
  verdict = line.cut_text(": ").1?.cut(',').0 else panic("no verdict")
  ink = ink_of(app, verdict)

  var hurry: Ink? = none
  for _ in 0..number_after(line, "Trip ") {
    app.press(:char('g'))
    hurry = ink_of(app, "Hurry!") else hurry
  }

  expect (line, ink) == (line, if verdict.contains("loses") { :danger } else { hurry else :good })
}
