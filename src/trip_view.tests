// The trip page and the trip line. going.tests has the trips that she sets out on.
import ./night { Night }
import ./screen_helpers { down, ink_of, left, render, right, up }
import ./scripts { Script }
import ./trip_helpers {
  drying_fire, enter_on, first_fire, line_in, planned, row_of, second_fire, timing_in,
}

test "the page lists every call as they open, with its places, reward, closing time and trip" {
  var app = App.new(4)
  screen = render(edit app, "p")
  expect screen.lines()[4..17].map(row => row.words().list().join(" ")) == [
    "> Take a couplet to Bà Nụ Scholar → Bà Nụ +8 husks 22:20 trip 17",
    "Hear of the Kitchen Gods Hall a story 22:20 trip 19",
    "Bring in the last ferry Ferry +6 logs 22:40 trip 17",
    "Wash leaves with Bống Well +6 straw 23:50 trip 23, waits 16",
    "Hear of the Buddha's robe Pagoda a story 00:10 trip 30, waits 19",
    "Find Anh Tuấn's calf Buffalo → Bà Nụ +9 straw 01:10 trip 48, waits 31",
    "Hear how the cakes began Bà Nụ a story 01:50 trip 50, waits 39",
    "Ring the midnight bell Pagoda +3 logs 00:25 trip 53, waits 44",
    "Raise Chú Tư's New Year pole Joiner +5 logs 02:40 trip 60, waits 48",
    "Hear of the man in the moon Garden a story 03:40 trip 76, waits 57",
    "Carry blossom to the hall Garden → Hall +6 logs 03:50 trip 80, waits 59",
    "Grind flour with Cô Hạnh Mill +8 husks 05:00 trip 87, waits 76",
    "Hear of the melon island Ferry a story 05:30 trip 98, waits 79",
  ]
}

test "Enter adds a call or removes it, and takes no time" {
  var app = App.new(4)
  empty = render(edit app, "p")
  screen = enter_on(edit app, :couplet)
  expect row_of(screen, :couplet).starts_with("> 1 Take a couplet")
  expect timing_in(screen, :couplet) == "done 21:10" and timing_in(screen, :leaves) == "trip 24"
  expect app.night == App.new(4).night
  expect enter_on(edit app, :couplet) == empty
}

test "a call in the trip shows its wait, and the longest fits" {
  var app = App.new(4)
  _ = render(edit app, "p")
  expect timing_in(enter_on(edit app, :melon), :melon) == "done 03:35, waits 79"
}

test "a call that's too late can't be added" {
  var app = App.new(4)
  _ = render(edit app, "p")
  expect timing_in(enter_on(edit app, :stove), :stove) == "done 21:00"
  screen = enter_on(edit app, :boat)
  expect timing_in(screen, :boat) == "done 21:35" and timing_in(screen, :couplet) == "too late"
  expect enter_on(edit app, :couplet).contains("That call would close before you could finish it.")
  expect app.trip.calls.map(call => call.script) == [:stove, :boat]
  expect not enter_on(edit app, :boat).contains("would close")
}

test "a call that becomes too late stays in the trip, and can be rescued" {
  var app = planned("", [:boat, :stove])
  expect timing_in(render(edit app, " ".repeat(9)), :stove) == "done 22:20"
  late = render(edit app, " ")
  expect row_of(late, :stove) == "> 2 Hear of the Kitchen Gods Hall a story 22:20 too late"
  rescued = enter_on(edit app, :boat)
  expect row_of(rescued, :stove) == "1 Hear of the Kitchen Gods Hall a story 22:20 done 21:50"
}

test "a call leaves the trip and the page when it closes" {
  var app = planned("", [:boat, :stove])
  expect render(edit app, " ".repeat(27)).contains("Kitchen Gods") and app.trip.calls.size == 2
  expect not render(edit app, " ").contains("Kitchen Gods")
  expect app.trip.calls.map(call => call.script) == [:boat]
}

test "a call that's finished by hand leaves the trip, and planning works in the lanes" {
  var app = App.new(1)
  _ = render(edit app, "\t" + up + left + "  \rp")
  expect timing_in(enter_on(edit app, :leaves), :leaves) == "done 20:35"
  _ = render(edit app, "p\r")
  expect app.trip.calls.size == 1
  expect not render(edit app, "\rp").contains("Wash leaves") and app.trip.calls.is_empty()
}

test "p or Tab goes back to where she was, and the help comes back to the page" {
  var app = App.new(4)
  before = render(edit app, each("", "\t"))
  page = render(edit app, "p")
  expect render(edit app, "? ") == page
  expect render(edit app, down + each("p", "\t")) == before
  expect render(edit app, "p") == page
}

test "the pick stops at each end, and stays on its call as others close" {
  var app = App.new(4)
  expect row_of(render(edit app, "p" + up), :couplet).starts_with(">")
  expect row_of(render(edit app, down.repeat(20)), :melon).starts_with(">")
  expect row_of(render(edit app, up.repeat(9) + " ".repeat(28)), :leaves).starts_with(">")
  expect row_of(render(edit app, " ".repeat(18)), :demons).starts_with(">")
}

test "once every call has closed the page is empty, and there's none in the morning" {
  var app = App.new(4)
  expect render(edit app, " ".repeat(114) + "p" + down + up + "\r").contains("Everyone is asleep.")
  morning = render(edit app, " ".repeat(6))
  expect morning.contains("Dawn, after night 4") and render(edit app, "p") == morning
}

test "the trip line is on all three screens, and follows each piece that's laid" {
  var app = planned("", [:couplet])
  for keys in ["", "p", "\t", "\t"] {
    expect line_in(render(edit app, keys)) == "Trip 17 turns, home 21:25: loses 5"
  }

  expect line_in(render(edit app, "32")) == "Trip 17 turns, home 21:25: loses 1"
  screen = render(edit app, right + "32")
  expect line_in(screen) == "Trip 17 turns, home 21:25: 3 to spare"
  expect screen.starts_with(" 20:00")
  expect line_in(render(edit app, "p\r")) == ""
}

test "a trip that's as long as the forecast has 0 to spare, and a longer one loses" {
  var app = planned(first_fire, [:couplet])
  expect line_in(render(edit app, "   ")) == "Trip 17 turns, home 21:40: 0 to spare"
  expect line_in(render(edit app, " ")) == "Trip 17 turns, home 21:45: loses 1"
}

test "0 to 3 to spare has the color of Hurry!, and 4 is green" {
  var app = planned(first_fire, [:couplet])
  expect ink_of(app, "3 to spare") == :flame
  _ = render(edit app, "   ")
  expect ink_of(app, "0 to spare") == :flame
  _ = render(edit app, "g".repeat(14))
  expect ink_of(app, "Hurry!") == :flame
  expect ink_of(planned("323", [:couplet]), "4 to spare") == :good
}

test "the trip line adds up two calls, and counts those that are skipped" {
  var app = planned("", [:stove, :boat])
  expect line_in(render(edit app, "")) == "Trip 26 turns, home 22:10: loses 14"

  app = planned("", [:boat, :stove])
  expect line_in(render(edit app, " ".repeat(10)))
    == "Trip 17 turns, home 22:15: loses 15, 1 too late"
  expect line_in(enter_on(edit app, :boat)) == "Trip 19 turns, home 22:25: loses 17"
  expect line_in(render(edit app, " ".repeat(7)))
    == "Trip 0 turns, home 21:25: 0 to spare, 1 too late"
}

test "a trip only loses the turns that don't simmer" {
  var app = planned(first_fire + "1", [:couplet])
  screen = render(edit app, "")
  expect screen.contains("Simmers 10 turns, then it boils over")
  expect line_in(screen) == "Trip 17 turns, home 21:25: loses 2"
}

test "the trip line warns of scorching, and of burning the cakes" {
  var app = planned(drying_fire, [:demons])
  expect line_in(render(edit app, "")) == "Trip 30 turns, home 22:30: loses 10, scorches 6, burnt!"
  for script in [Script.demons, :stove, :boat] { _ = enter_on(edit app, script) }
  expect line_in(render(edit app, "")) == "Trip 26 turns, home 22:10: loses 6, scorches 2"
}

test "burnt! goes by the whole night's scorching, and comes before the calls that are too late" {
  var app = planned(drying_fire, [:boat, :leaves])
  expect line_in(render(edit app, " ".repeat(26)))
    == "Trip 7 turns, home 22:45: loses 7, scorches 4, burnt!, 1 too late"
  expect app.night.scorched == 2
  expect line_in(render(edit app, " ".repeat(10))) == "Trip 7 turns, home 23:35: loses 7, burnt!"
  expect app.night.scorched == 2 + 4
}

test "a trip that dawn would cut short is only counted until then" {
  var app = planned(" ".repeat(102), [])
  expect timing_in(render(edit app, ""), :melon) == "trip 18"
  screen = enter_on(edit app, :melon)
  expect timing_in(screen, :melon) == "done 05:30"
  expect line_in(screen) == "Trip 18 turns, out at dawn: loses 18"

  app = planned(" ".repeat(101), [:melon])
  expect line_in(render(edit app, "")) == "Trip 19 turns, home 06:00: loses 19"
}

test "a simmer that lasts until dawn is enough for the night" {
  (start, line) = each(
    (99, "Trip 19 turns, home 05:50: 1 to spare"),
    (100, "Trip 19 turns, home 05:55: enough for the night"),
    (102, "Trip 18 turns, out at dawn: enough for the night"),
  )
  var app = planned(" ".repeat(start - 3) + second_fire, [:melon])
  expect line_in(render(edit app, "")) == line
}

test "a trip of every call fits on all three screens" {
  calls = Script.all.map(script => Call { script, opens: 0, closes: clock.dawn })
  var app = App { night_number: 1, night: Night.new(calls) }
  _ = render(edit app, drying_fire + "p")
  for script in [
    Script.leaves,
    :bell,
    :demons,
    :couplet,
    :prince,
    :calf,
    :pole,
    :boat,
    :melon,
    :stove,
    :flour,
    :moon,
    :branch,
  ] {
    _ = enter_on(edit app, script)
  }

  page = render(edit app, " ".repeat(7))
  expect row_of(page, :branch)
    == ">13 Carry blossom to the hall Garden → Hall +6 logs 06:00 done 05:20"
  line = " Trip 112 turns, home 05:55: loses 99, scorches 6, burnt! ─"
  for keys in ["", "p", "\t"] { expect render(edit app, keys).contains(line) }
}
