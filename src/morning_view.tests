// The morning: the cakes, the record and the next night.
import ./app { App }
import ./clock
import ./player
import ./schedule { Call }
import ./screen_helpers { left, render, screen_after, up }
import ./scripts { Script }
import ./walk_helpers { walk_to }

fn screen_of(take tonight: Night) -> Text {
  var app = App { night_number: 1, night: tonight }
  render(edit app, "")
}

test "dawn brings the cakes and the record, wherever she is" {
  screen = screen_after("\t" + up + left + "  \r\r\r" + " ".repeat(200))
  expect screen.contains("Wet rice in a leaf")
  expect screen.contains("! 20:20  Well     Washed forty leaves with little Bống.")
}

test "the morning has room for every call, in the order that she began them" {
  round: List<Script> = [
    :calf,
    :prince,
    :pole,
    :melon,
    :boat,
    :stove,
    :branch,
    :moon,
    :couplet,
    :flour,
    :leaves,
    :demons,
    :bell,
  ]
  expect round.size == Script.all.size
  var tonight = Night.new(round.map(script => Call { script, opens: 0, closes: clock.dawn }))
  var diary = List<Text>()
  for script in round {
    (place, _) = script.steps()[0]
    walk_to(edit tonight, place)
    time = clock.time_of(tonight.turn)
    diary.push("{time} {place.title} {script.title}: left after 1 of {script.steps().size}.")
    tonight.act(:join(script))
  }

  while not tonight.is_over() { tonight.act(:wait) }
  rows = screen_of(tonight).lines()
  expect rows[9..22].map(row => row.words().list()[1..].join(" ")) == diary
  expect rows[8].contains("Ran 0 of 8 errands. Heard 0 of 5 stories.") and rows[22].is_blank()
}

test "a night that's well played ends with the cakes cooked through" {
  screen = screen_of(player.play([Call { script: :prince, opens: 0, closes: 28 }]))
  expect screen.contains("Green, soft and cooked through")
  expect screen.contains("Ran 0 of 8 errands. Heard 1 of 5 stories.")
}

test "in the morning she can play the same night again, or the next" {
  night_through = " ".repeat(120)
  expect screen_after(night_through + "r") == screen_after("")
  expect screen_after(night_through + "n" + night_through).contains("after night 2")
}

test "night 0 comes after the last night" {
  var app = App.new(4294967295)
  expect render(edit app, " ".repeat(120)).contains("You visited nobody.")
  expect render(edit app, "n" + " ".repeat(120)).contains("Dawn, after night 0")
}
