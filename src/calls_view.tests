// The list of calls beside the fire and the lanes.
import ./app { App }
import ./clock
import ./screen_helpers { down, ink_of, render, screen_after }
import ./trip_helpers { planned }
import ./village { Place }
import ./walk_helpers { take_step, walk_to }

// Returns the first row of each call in the list beside the scene, with single spaces.
fn list_in(screen: Str) -> List<Text> {
  rows = screen.lines()[..18].map(row => row.pad_end(80).char_list()[50..].map(c => "{c}").join(""))
  rows
    .filter(row => row.contains("! ") or row.contains("♪ "))
    .map(row => row.words().list().join(" "))
}

test "the list says where a call is, what it takes and what it gives" {
  screen = screen_after("\t")
  expect screen.contains("! Garden → Hall       +6 logs")
    and screen.contains("7 away, takes 7, 28 left")
  expect screen.contains("! Well               +6 straw")
    and screen.contains("2 away, takes 3, in 4")
}

test "the list's heading counts the calls that it has no room for" {
  var app = App.new(4)
  expect render(edit app, "").contains("Around the village  +10 more")
  expect render(edit app, "\t").contains("Around the village  +6 more")
}

test "the list's numbers come true, and turn red just when it's too late to finish" {
  (script, start, spare) = (each(Script.all), each(Place.home, Place.ferry), each(-1, 0))
  var rehearsal = Night.new([Call { script, opens: 0, closes: clock.dawn }])
  walk_to(edit rehearsal, start)
  set_out = rehearsal.turn
  walk_to(edit rehearsal, script.steps()[0].0)
  arrived = rehearsal.turn
  for _ in script.steps() { take_step(edit rehearsal, script) }

  closes = rehearsal.turn + spare
  var app = App { night_number: 1, night: Night.new([Call { script, opens: 0, closes }]) }
  walk_to(edit app.night, start)
  timing = "{closes - set_out} left"
  expect render(edit app, "")
    .contains(" {arrived - set_out} away, takes {rehearsal.turn - arrived}, {timing}")
  expect ink_of(app, timing) == if spare < 0 { :danger } else { :faint }
}

test "the lists put the trip's calls first, numbered" {
  var app = planned("", [:stove, :boat])
  first: List<Text> = ["1 ♪ Hall a story", "2 ! Ferry +6 logs", "! Scholar → Bà Nụ +8 husks"]
  expect list_in(render(edit app, "p")) == first
  expect list_in(render(edit app, "\t"))[..4] == first + ["! Well +6 straw"]
}

test "the list at the fire keeps its room for the calls that she could still finish" {
  var app = App.new(4)
  expect list_in(render(edit app, " ".repeat(14)))[0] == "! Scholar → Bà Nụ +8 husks"
  expect list_in(render(edit app, " ")) == ["♪ Hall a story", "! Ferry +6 logs", "! Well +6 straw"]
  expect list_in(render(edit app, "  "))
    == ["! Ferry +6 logs", "! Well +6 straw", "♪ Pagoda a story"]
}

test "the calls that she can't finish come last, unless they're in the trip" {
  calls = [
    Call { script: :stove, opens: 0, closes: 9 },
    Call { script: :boat, opens: 0, closes: 9 },
    Call { script: :leaves, opens: 0, closes: 9 },
    Call { script: :flour, opens: 0, closes: 7 },
    Call { script: :bell, opens: 0, closes: 9 },
  ]
  var app = App { night_number: 1, night: Night.new(copy calls[..]), screen: :scene(:lanes) }
  expect list_in(render(edit app, "p" + down.repeat(3) + "\r p")) == [
    "1 ! Mill +8 husks",
    "! Well +6 straw",
    "! Pagoda +3 logs",
    "♪ Hall a story",
    "! Ferry +6 logs",
  ]
}
