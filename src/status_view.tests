// The top rows: the counts, the forecast and the way home.
import ./app { App }
import ./screen_helpers { down, ink_of, left, render, right, screen_after, up }
import ./village { Place }
import ./walk_helpers { walk_to }

// Each straw is laid in the last turn of the piece before it, and makes the fire two turns longer.
fn feeding_straw(count: Size) -> Text { left + " ".repeat(11) + "1  ".repeat(count) }

// Returns what the top rows say about the way home, which is to the left of the chart.
fn way_home_in(screen: Str) -> Text { screen.lines()[2].first_bytes(43).trim() }

// Turns back now, and compares what happens with what the top rows said.
fn expect_way_home_to_come_true(app: App) {
  var walker = copy app
  (start, said) = (app.night, way_home_in(render(edit walker, "")))
  while not walker.night.is_at_home() and not walker.night.is_over() { walker.press(:char('h')) }

  end = walker.night
  distance = "Home is {clock.turns(village.distance(start.spot, village.home))} away"
  if not end.is_at_home() {
    expect said == "{distance}: out at dawn" and ink_of(app, "out at dawn") == :plain
  } else if start.simmers_until_dawn() {
    expect said == distance
  } else {
    has_lost = end.cooked - start.cooked < end.turn - start.turn
    expect said.starts_with(distance)
      and said.contains(if has_lost { "too many!" } else { "spare" })
  }
}

test "the top rows give the time, the water, the heat and its chart" {
  rows = screen_after("  ").lines().map(row => row.words().list().join(" "))
  expect rows[0] == "20:10 Dawn in 118 Cooked 2/108 Water 30 Heat 5 (simmer 3-10)"

  // The heat is 5, then 7 once the second husks catch, 5 once the logs change over, and last 3.
  expect rows[1] == "Simmers 10 turns, then it is too cool ▃▄▄▄▃▃▃▂▂▂" + "·".repeat(26)
}

test "the forecast counts down, and says when the simmer has stopped" {
  expect screen_after("").contains("Simmers 12 turns, then it is too cool")
  expect screen_after(" ".repeat(11)).contains("Simmers 1 turn,")
  expect screen_after(" ".repeat(12)).contains("No simmer! The fire is out")
  expect screen_after(" ".repeat(12) + "e").contains("No simmer! The pot is too cool.")
}

test "the forecast warns of boiling over, and those turns don't cook" {
  // Straw on both of Grandmother's piles takes the heat from 5 to 9, 13 and 11.
  straw = left + "1" + left + "1"
  expect screen_after(straw).contains("Simmers 2 turns, then it boils over")
  expect screen_after(straw + "  ").contains("No simmer! The pot boils over.")
  boiled = screen_after(straw + "    ")
  expect boiled.contains("Cooked 2/") and boiled.contains("Water 24")
}

test "a pot that's never topped up boils dry as forecast, and six turns of that burn the cakes" {
  expect screen_after(feeding_straw(10) + "1").contains("Simmers 1 turn, then it boils dry")
  expect screen_after(feeding_straw(11)).contains("No simmer! The pot boils dry.")
  expect screen_after(feeding_straw(12) + " ".repeat(120)).contains("Wet rice in a leaf")
  burnt = screen_after(feeding_straw(13) + " ".repeat(120))
  expect burnt.contains("Burnt to the pot") and burnt.contains("Simmered 32 of 120 turns")
}

test "once the pot has scorched, the top rows count those turns, wherever she is" {
  expect not screen_after(feeding_straw(10) + "1 ").contains("Scorched")
  expect screen_after(feeding_straw(11)).lines()[2].trim() == "Scorched 1/6"

  var app = App.new(1)
  _ = render(edit app, feeding_straw(11) + "\t")
  walk_to(edit app.night, each(Place.all))
  row = render(edit app, "").lines()[2]
  expect row.contains(" Scorched {app.night.scorched}/6")
  expect row.contains("^ home ") == not app.night.is_at_home()
}

test "in the lanes, the screen says when to turn back" {
  out = "\t" + up + left
  expect screen_after(out).contains("Home is 2 turns away: 8 to spare")
  expect not screen_after(out + " ".repeat(4)).contains("Hurry!")
  expect screen_after(out + " ".repeat(5)).contains("3 to spare. Hurry!")
  expect screen_after(out + " ".repeat(8)).contains("0 to spare. Hurry!")
  expect screen_after(out + " ".repeat(9)).contains("1 too many!")
}

test "turning back with 0 to spare loses no simmer, and h stops at the pot" {
  screen = screen_after("\t" + up + left + " ".repeat(8) + "hhhh")
  expect screen.contains("21:00") and screen.contains("Cooked 12/") and screen.contains("Woodpile")
}

test "nobody is told to hurry home if the simmer will last until dawn" {
  trip = "e1\t" + up + left
  expect screen_after(" ".repeat(115) + trip).contains("1 too many!")
  lasting = screen_after(" ".repeat(116) + trip)
  expect lasting.contains("enough for the night") and not lasting.contains("too many")
}

test "if dawn will come before she could be home, the way home says so" {
  var app = App.new(4)
  in_time = render(edit app, " ".repeat(112) + "\t" + right + right + down + right)
  expect in_time.starts_with(" 05:40")
  expect way_home_in(in_time) == "Home is 4 turns away: 4 too many!"
  expect way_home_in(render(edit app, right)) == "Home is 5 turns away: out at dawn"
  last = render(edit app, right + down)
  expect last.starts_with(" 05:55") and way_home_in(last) == "Home is 7 turns away: out at dawn"
  expect ink_of(app, "out at dawn") == :plain
}

test "near dawn, the way home comes true wherever she is, and whatever the fire is doing" {
  lit = left + left + "e1" + (right + "22").repeat(2)
  var app = App.new(4)
  _ = render(edit app, " ".repeat(105) + each("", lit, lit + (right + "32").repeat(2)) + "\t")
  walk_to(edit app.night, each(Place.all))
  while not app.night.is_at_home() and not app.night.is_over() {
    expect_way_home_to_come_true(app)
    app.press(:char(' '))
  }
}
