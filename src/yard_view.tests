// The fire as the player sees it: the pieces, the woodpile, the tongs and looking ahead.
import ./screen_helpers { down, ink_of, left, render, right, screen_after, up }

// Returns what the woodpile says under "if laid here", for straw, husks and a log.
fn gains_in(screen: Str) -> List<Text> {
  [4, 6, 8].map(row => screen.lines()[row].cut_text("×").1?.cut(' ').1?.trim() else "")
}

test "the fire burns down a turn at a time" {
  expect screen_after("").contains("log  6")
  expect screen_after("  ").contains("log  4")
}

test "a piece says when it will catch" {
  expect screen_after("").contains("in 3") and not screen_after("").contains("never")
  expect screen_after(right + "3").contains("never")
}

test "Grandmother's advice makes the simmer longer, and taking the fuel back undoes that" {
  expect screen_after("32").contains("Simmers 16 turns")
  expect screen_after("32xx") == screen_after("")
}

test "the woodpile shows what each piece would add" {
  expect screen_after("3")
    .lines()
    .any(line => line.contains("husks ×22") and line.contains("+4 turns"))
}

test "a piece can shorten the simmer or add nothing, and a full pile has no numbers" {
  var app = App.new(4)
  expect gains_in(render(edit app, left)) == ["-8 turns", "+0 turns", "+6 turns"]
  expect ink_of(app, "-8 turns") == :danger
  expect gains_in(render(edit app, "1")) == ["", "", ""]
}

test "the pick follows the tongs, and stops at the edge" {
  expect screen_after("3" + ".".repeat(9) + "x") == screen_after(right.repeat(9))
}

test "looking ahead shows the future, and spends no time" {
  expect screen_after(up.repeat(3) + down).contains("log  4")
  expect screen_after(up.repeat(3) + down).contains("20:00")
  expect screen_after(up + "32") == screen_after("32")
}

test "she can look 32 turns ahead at most, and picking a pile ends the look" {
  var app = App.new(4)
  expect render(edit app, up.repeat(40)).contains("Left alone for 32 turns: heat 0")
  screen = render(edit app, down)
  expect screen.contains("Left alone for 31 turns: heat 0") and screen.starts_with(" 20:00")
  expect not render(edit app, right).contains("Left alone")
}

test "she can think about the fire from the lanes, but not touch it" {
  expect screen_after("\t" + up + "\t3").contains("You can't reach the fire from here.")
}
