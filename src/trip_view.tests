// Trips as the player sees them.
import random
import ./night { Night }
import ./screen_helpers { down, ink_of, left, render, right, up }
import ./scripts { Script }
import ./trip_helpers {
  drying_fire, enter_on, first_fire, line_in, planned, row_of, second_fire, timing_in,
}
import ./village

test "the page lists every call as they open, with its places, reward, closing time and trip" {
  var app = App.new(4)
  screen = render(edit app, "p")
  expect screen.lines()[4..17].map(row => row.words().list().join(" ")) == [
    "> Take a couplet to Bà Nụ Scholar → Bà Nụ +8 husks 22:20 trip 17",
    "Hear of the Kitchen Gods Hall a story 22:20 trip 19",
    "Bring in the last ferry Ferry +6 logs 22:40 trip 17",
    "Wash leaves with Bống Well +6 straw 23:50 trip 23, waits 16",
    "Hear of the Buddha's robe Pagoda a story 00:10 trip 30, waits 19",
    "Find Anh Tuấn's calf Buffalo → Bà Nụ +9 straw 01:10 trip 48, waits 31",
    "Hear how the cakes began Bà Nụ a story 01:50 trip 50, waits 39",
    "Ring the midnight bell Pagoda +3 logs 00:25 trip 53, waits 44",
    "Raise Chú Tư's New Year pole Joiner +5 logs 02:40 trip 60, waits 48",
    "Hear of the man in the moon Garden a story 03:40 trip 76, waits 57",
    "Carry blossom to the hall Garden → Hall +6 logs 03:50 trip 80, waits 59",
    "Grind flour with Cô Hạnh Mill +8 husks 05:00 trip 87, waits 76",
    "Hear of the melon island Ferry a story 05:30 trip 98, waits 79",
  ]
}

test "Enter adds a call or removes it, and takes no time" {
  var app = App.new(4)
  empty = render(edit app, "p")
  screen = enter_on(edit app, :couplet)
  expect row_of(screen, :couplet).starts_with("> 1 Take a couplet")
  expect timing_in(screen, :couplet) == "done 21:10" and timing_in(screen, :leaves) == "trip 24"
  expect app.night == App.new(4).night
  expect enter_on(edit app, :couplet) == empty
}

test "a call in the trip shows its wait, and the longest fits" {
  var app = App.new(4)
  _ = render(edit app, "p")
  expect timing_in(enter_on(edit app, :melon), :melon) == "done 03:35, waits 79"
}

test "a call that's too late can't be added" {
  var app = App.new(4)
  _ = render(edit app, "p")
  expect timing_in(enter_on(edit app, :stove), :stove) == "done 21:00"
  screen = enter_on(edit app, :boat)
  expect timing_in(screen, :boat) == "done 21:35" and timing_in(screen, :couplet) == "too late"
  expect enter_on(edit app, :couplet).contains("That call would close before you could finish it.")
  expect app.trip.calls.map(call => call.script) == [:stove, :boat]
  expect not enter_on(edit app, :boat).contains("would close")
}

test "a call that becomes too late stays in the trip, and can be rescued" {
  var app = planned("", [:boat, :stove])
  expect timing_in(render(edit app, " ".repeat(9)), :stove) == "done 22:20"
  late = render(edit app, " ")
  expect row_of(late, :stove) == "> 2 Hear of the Kitchen Gods Hall a story 22:20 too late"
  rescued = enter_on(edit app, :boat)
  expect row_of(rescued, :stove) == "1 Hear of the Kitchen Gods Hall a story 22:20 done 21:50"
}

test "a call leaves the trip and the page when it closes" {
  var app = planned("", [:boat, :stove])
  expect render(edit app, " ".repeat(27)).contains("Kitchen Gods") and app.trip.calls.size == 2
  expect not render(edit app, " ").contains("Kitchen Gods")
  expect app.trip.calls.map(call => call.script) == [:boat]
}

test "a call that's finished by hand leaves the trip, and planning works in the lanes" {
  var app = App.new(1)
  _ = render(edit app, "\t" + up + left + "  \rp")
  expect timing_in(enter_on(edit app, :leaves), :leaves) == "done 20:35"
  _ = render(edit app, "p\r")
  expect app.trip.calls.size == 1
  expect not render(edit app, "\rp").contains("Wash leaves") and app.trip.calls.is_empty()
}

test "p or Tab goes back to where she was, and the help comes back to the page" {
  var app = App.new(4)
  before = render(edit app, each("", "\t"))
  page = render(edit app, "p")
  expect render(edit app, "? ") == page
  expect render(edit app, down + each("p", "\t")) == before
  expect render(edit app, "p") == page
}

test "the pick stops at each end, and stays on its call as others close" {
  var app = App.new(4)
  expect row_of(render(edit app, "p" + up), :couplet).starts_with(">")
  expect row_of(render(edit app, down.repeat(20)), :melon).starts_with(">")
  expect row_of(render(edit app, up.repeat(9) + " ".repeat(28)), :leaves).starts_with(">")
  expect row_of(render(edit app, " ".repeat(18)), :demons).starts_with(">")
}

test "once every call has closed the page is empty, and there's none in the morning" {
  var app = App.new(4)
  expect render(edit app, " ".repeat(114) + "p" + down + up + "\r").contains("Everyone is asleep.")
  morning = render(edit app, " ".repeat(6))
  expect morning.contains("Dawn, after night 4") and render(edit app, "p") == morning
}

test "the trip line is on all three screens, and follows each piece that's laid" {
  var app = planned("", [:couplet])
  for keys in ["", "p", "\t", "\t"] {
    expect line_in(render(edit app, keys)) == "Trip 17 turns, home 21:25: loses 5"
  }

  expect line_in(render(edit app, "32")) == "Trip 17 turns, home 21:25: loses 1"
  screen = render(edit app, right + "32")
  expect line_in(screen) == "Trip 17 turns, home 21:25: 3 to spare"
  expect screen.starts_with(" 20:00")
  expect line_in(render(edit app, "p\r")) == ""
}

test "a trip that's as long as the forecast has 0 to spare, and a longer one loses" {
  var app = planned(first_fire, [:couplet])
  expect line_in(render(edit app, "   ")) == "Trip 17 turns, home 21:40: 0 to spare"
  expect line_in(render(edit app, " ")) == "Trip 17 turns, home 21:45: loses 1"
}

test "0 to 3 to spare has the color of Hurry!, and 4 is green" {
  var app = planned(first_fire, [:couplet])
  expect ink_of(app, "3 to spare") == :flame
  _ = render(edit app, "   ")
  expect ink_of(app, "0 to spare") == :flame
  _ = render(edit app, "g".repeat(14))
  expect ink_of(app, "Hurry!") == :flame
  expect ink_of(planned("323", [:couplet]), "4 to spare") == :good
}

test "the trip line adds up two calls, and counts those that are skipped" {
  var app = planned("", [:stove, :boat])
  expect line_in(render(edit app, "")) == "Trip 26 turns, home 22:10: loses 14"

  app = planned("", [:boat, :stove])
  expect line_in(render(edit app, " ".repeat(10)))
    == "Trip 17 turns, home 22:15: loses 15, 1 too late"
  expect line_in(enter_on(edit app, :boat)) == "Trip 19 turns, home 22:25: loses 17"
  expect line_in(render(edit app, " ".repeat(7)))
    == "Trip 0 turns, home 21:25: 0 to spare, 1 too late"
}

test "a trip only loses the turns that don't simmer" {
  var app = planned(first_fire + "1", [:couplet])
  screen = render(edit app, "")
  expect screen.contains("Simmers 10 turns, then it boils over")
  expect line_in(screen) == "Trip 17 turns, home 21:25: loses 2"
}

test "the trip line warns of scorching, and of burning the cakes" {
  var app = planned(drying_fire, [:demons])
  expect line_in(render(edit app, "")) == "Trip 30 turns, home 22:30: loses 10, scorches 6, burnt!"
  for script in [Script.demons, :stove, :boat] { _ = enter_on(edit app, script) }
  expect line_in(render(edit app, "")) == "Trip 26 turns, home 22:10: loses 6, scorches 2"
}

test "burnt! goes by the whole night's scorching, and comes before the calls that are too late" {
  var app = planned(drying_fire, [:boat, :leaves])
  expect line_in(render(edit app, " ".repeat(26)))
    == "Trip 7 turns, home 22:45: loses 7, scorches 4, burnt!, 1 too late"
  expect app.night.scorched == 2
  expect line_in(render(edit app, " ".repeat(10))) == "Trip 7 turns, home 23:35: loses 7, burnt!"
  expect app.night.scorched == 2 + 4
}

test "a trip that dawn would cut short is only counted until then" {
  var app = planned(" ".repeat(102), [])
  expect timing_in(render(edit app, ""), :melon) == "trip 18"
  screen = enter_on(edit app, :melon)
  expect timing_in(screen, :melon) == "done 05:30"
  expect line_in(screen) == "Trip 18 turns, out at dawn: loses 18"

  app = planned(" ".repeat(101), [:melon])
  expect line_in(render(edit app, "")) == "Trip 19 turns, home 06:00: loses 19"
}

test "a simmer that lasts until dawn is enough for the night" {
  (start, line) = each(
    (99, "Trip 19 turns, home 05:50: 1 to spare"),
    (100, "Trip 19 turns, home 05:55: enough for the night"),
    (102, "Trip 18 turns, out at dawn: enough for the night"),
  )
  var app = planned(" ".repeat(start - 3) + second_fire, [:melon])
  expect line_in(render(edit app, "")) == line
}

// The couplet is planned, and she's back at a fire with 3 turns to spare.
fn ready_to_go() -> App {
  var app = planned("", [:couplet])
  _ = render(edit app, "p" + first_fire)
  app
}

test "g takes her through the trip and home, and then spends nothing" {
  var app = ready_to_go()
  screen = render(edit app, "g".repeat(17))
  expect screen.starts_with(" 21:25") and screen.contains("Cooked 17/")
  expect screen.contains("husks ×28") and screen.contains("Simmers 3 turns")
  expect screen.contains("You're back at the pot.") and line_in(screen) == ""

  home = app.night
  expect render(edit app, "g").contains("You're home, with no call left to do.")
    and app.night == home
  expect render(edit app, " ".repeat(120)).contains("20:20  Scholar  Took Bà Nụ her couplet")
}

test "the other keys work along the way, and the trip line follows them" {
  var app = ready_to_go()
  screen = render(edit app, "ggggg")
  expect line_in(screen) == "Trip 12 turns, home 21:25: 3 to spare"
  expect screen.contains("The old scholar's hands are too cold")
  expect line_in(render(edit app, " ")) == "Trip 12 turns, home 21:30: 2 to spare"
  expect line_in(render(edit app, "\r")) == "Trip 11 turns, home 21:30: 2 to spare"
}

test "g works on all three screens, and then shows the lanes, or the fire if she's home" {
  keys = each("", "\t", "p", "\tp")
  var app = ready_to_go()
  expect render(edit app, keys + "g").contains("a step toward home") and app.night.turn == 1
  expect render(edit app, "p\rp" + keys + "g").contains("Woodpile") and app.night.turn == 2
  expect render(edit app, keys + "g").contains("Woodpile") and app.night.turn == 2
}

test "g waits at the call's place until it opens" {
  var app = planned("", [:leaves])
  expect render(edit app, "g".repeat(18)).contains("Five minutes pass.")
  expect app.night.spot == village.Place.well.spot() and app.night.visits.is_empty()
  expect render(edit app, "g").contains("has washed four")
}

test "g skips a call that's too late, and breaks ties between walks as h does" {
  var app = planned("", [:boat, :stove])
  _ = render(edit app, " ".repeat(10) + "g".repeat(10))
  var by_hand = copy app
  for _ in 0..7 { expect render(edit app, "g") == render(edit by_hand, "h") }
  expect app.night.is_at_home() and app.night.visits.all(visit => visit.script is :boat)
}

test "a trip that scorches the pot does so as it said" {
  var app = planned(drying_fire, [:stove, :boat])
  screen = render(edit app, "g".repeat(26))
  expect app.night.is_at_home() and screen.contains("Cooked 20/")
  expect screen.contains("Scorched 2/6")
}

test "dawn cuts a trip short, g does nothing in the morning, and the next night has no trip" {
  var app = planned(" ".repeat(102), [:melon])
  morning = render(edit app, "g".repeat(18))
  expect morning.contains("Heard how Mai An Tiêm") and render(edit app, "g") == morning
  expect line_in(render(edit app, each("r", "n"))) == "" and app.trip.calls.is_empty()
}

test "a trip says burnt! if even topping up at once would be the sixth scorching turn" {
  var app = planned(drying_fire + "   ", [:stove, :boat])
  expect line_in(render(edit app, "")) == "Trip 26 turns, home 22:25: loses 9, scorches 5, burnt!"
  halfway = render(edit app, "g".repeat(13))
  expect line_in(halfway) == "Trip 13 turns, home 22:25: loses 9, scorches 5, burnt!"
  expect render(edit app, "g".repeat(13)).contains("Scorched 5/6") and app.night.is_at_home()
  expect render(edit app, "w").contains("Scorched 6/6")
}

test "it doesn't say burnt! if topping up is only the fifth" {
  var app = planned(drying_fire + "  ", [:stove, :boat])
  expect line_in(render(edit app, "")) == "Trip 26 turns, home 22:20: loses 8, scorches 4"
  expect render(edit app, "g".repeat(26) + "w").contains("Scorched 5/6")
}

// This one boils the pot dry too, but goes out sooner.
const brief_drying_fire = "32" + (right + "22").repeat(2) + (right + "32").repeat(2)

test "it doesn't say burnt! if the fire is out after five scorching turns" {
  var app = planned(brief_drying_fire + "   ", [:stove, :boat])
  expect line_in(render(edit app, "")) == "Trip 26 turns, home 22:25: loses 9, scorches 5"
  expect render(edit app, "g".repeat(26) + "w").contains("Scorched 5/6")
}

// Once the first fire has died, an ember lights one that boils the pot dry.
const late_drying_fire =
  left + left + "e1" + (right + "22").repeat(2) + (right + "32").repeat(2) + "1"

test "it doesn't say burnt! if dawn comes after five scorching turns" {
  var app = planned(" ".repeat(97) + late_drying_fire + "   ", [:melon])
  expect line_in(render(edit app, "")) == "Trip 19 turns, home 06:00: loses 7, scorches 5"
  expect render(edit app, "g".repeat(19)).contains("Wet rice in a leaf")
  expect app.night.hearth.pot() is :scorching
}

// Returns the number that follows some words in the trip line, or 0 if they aren't there.
fn number_after(line: Str, words: Str) -> Int {
  rest = line.cut_text(words).1 else return 0
  rest.words().first()?.trim_suffix(",").to_int() else panic("no number in {line}")
}

// She builds some fire and plans some calls. Then she strays, so that calls are left half done or
// become too late, and plans some more.
fn after_some_play(number: u32, edit rng: random.Rng) -> App {
  var app = App.new(number)
  fires = ["", first_fire, first_fire + "1", drying_fire]
  idle = if rng.below(2) == 0 { " ".repeat(rng.below(100)) + second_fire } else { "" }
  _ = render(edit app, idle + fires[rng.below(fires.size)])
  strays = ["g", "ggggg", " ", "h", up, right, "\r"]
  for _ in 0..=rng.below(3) {
    for _ in 0..rng.below(6) { _ = render(edit app, strays[rng.below(strays.size)]) }
    _ = render(
      edit app,
      "p" + List.filled_by(3, _ => down.repeat(rng.below(3)) + "\r").join("") + "p",
    )
  }

  _ = render(edit app, " ".repeat(rng.below(12)) + "p")
  app
}

// Presses only g, from the trip page, and compares the night with all that the screen said.
fn expect_trip_to_come_true(edit app: App) {
  if app.trip.calls.is_empty() { return }
  screen = render(edit app, "")
  (start, calls) = (app.night, app.trip.calls)
  line = line_in(screen)
  turns = number_after(line, "Trip ")
  for _ in 0..turns { app.press(:char('g')) }

  end = app.night
  expect end.turn == start.turn + turns
  expect line.contains("home {clock.time_of(end.turn)}:") == end.is_at_home()
  expect line.contains("out at dawn:") == (end.is_over() and not end.is_at_home())
  expect number_after(line, "loses ") == turns - (end.cooked - start.cooked)
  expect number_after(line, "scorches ") == end.scorched - start.scorched

  // She tops up as soon as she's home. At dawn, w does nothing.
  var topped_up = App { ..app, screen: :scene(:yard) }
  topped_up.press(:char('w'))
  expect line.contains("burnt!") == (topped_up.night.scorched >= 6)

  var skipped = 0
  for call in calls {
    timing = timing_in(screen, call.script).cut(',').0
    if end.next_step(call.script) is none {
      last = end.visits.last_where(visit => visit.script == call.script) else panic("no visit")
      expect timing == "done {clock.time_of(last.turn + 1)}"
    } else {
      expect timing == "too late" and end.steps_done(call.script) == start.steps_done(call.script)
      skipped += 1
    }
  }

  expect line.ends_with(", {skipped} too late") == (skipped > 0)
  app.press(:char('g'))
  expect app.night == end

  // She waits until a turn fails to count, or until dawn.
  while not app.night.is_over() and app.night.cooked - start.cooked == app.night.turn - start.turn {
    app.press(:char(' '))
  }

  simmered = app.night.cooked - start.cooked
  lasted = start.turn + simmered == clock.dawn
  expect line.contains(": enough for the night") == lasted
  if not lasted and not line.contains("loses") {
    expect line.contains(": {simmered - turns} to spare")
  }
}

test "if she presses only g, all that the screen says comes true" (number: u32, seed: u32) {
  var rng = random.new(seed)
  var app = after_some_play(number, edit rng)
  expect_trip_to_come_true(edit app)
}

// Random play seldom sets out this late.
test "a trip comes true as dawn draws near, with a fire or without" {
  waits = " ".repeat(each(96..=102) - 3)
  var app = planned(waits + each("   ", second_fire), [:melon])
  expect app.trip.calls.size == 1
  expect_trip_to_come_true(edit app)
}

// Nor does it often end a trip within a turn of burning the cakes.
test "a trip comes true as the pot boils dry, however much of that is before she sets out" {
  set_time_limit(120s)
  fire = each(drying_fire, brief_drying_fire)
  var app = planned(fire, each([Script.stove, :boat][..], [:leaves]))
  _ = render(edit app, " ".repeat(each(0..=32)))
  expect_trip_to_come_true(edit app)
}

test "a trip comes true as the pot boils dry close to dawn" {
  var app = planned(" ".repeat(each(95..=98)) + late_drying_fire, [:melon])
  _ = render(edit app, " ".repeat(each(1..=4)))
  expect app.trip.calls.size == 1
  expect_trip_to_come_true(edit app)
}

// The top rows judge the same simmer once she has left, and the trip line mustn't be more hopeful.
test "the trip line is green just when the trip will need no hurry" {
  (start, script) = each(
    (first_fire, Script.couplet),
    ("32" + (right + "32").repeat(4), Script.boat),
    (" ".repeat(93) + second_fire, Script.melon),
    (" ".repeat(97) + second_fire, Script.melon),
  )
  var app = planned(start, [script])
  line = line_in(render(edit app, " ".repeat(each(0..=12))))
  verdict = line.cut_text(": ").1?.cut(',').0 else panic("no verdict")
  ink = ink_of(app, verdict)

  var hurry: Ink? = none
  for _ in 0..number_after(line, "Trip ") {
    app.press(:char('g'))
    hurry = ink_of(app, "Hurry!") else hurry
  }

  expect (line, ink) == (line, if verdict.contains("loses") { :danger } else { hurry else :good })
}

test "a trip of every call fits on all three screens" {
  calls = Script.all.map(script => Call { script, opens: 0, closes: clock.dawn })
  var app = App { night_number: 1, night: Night.new(calls) }
  _ = render(edit app, drying_fire + "p")
  for script in [
    Script.leaves,
    :bell,
    :demons,
    :couplet,
    :prince,
    :calf,
    :pole,
    :boat,
    :melon,
    :stove,
    :flour,
    :moon,
    :branch,
  ] {
    _ = enter_on(edit app, script)
  }

  page = render(edit app, " ".repeat(7))
  expect row_of(page, :branch)
    == ">13 Carry blossom to the hall Garden → Hall +6 logs 06:00 done 05:20"
  line = " Trip 112 turns, home 05:55: loses 99, scorches 6, burnt! ─"
  for keys in ["", "p", "\t"] { expect render(edit app, keys).contains(line) }
}
