// Undoing as the player sees it. app.tests compares it with a model, over whole nights.
import ./app { App }
import ./screen_helpers { left, render, right, screen_after, up }

fn expect_shown(screen: Str, texts: [Str]) {
  for text in texts { expect screen.contains(text) }
}

// Returns what's written under each piece of a pile, from the ground up.
fn labels_on(screen: Str, column: Int) -> List<Text> {
  labels = [14, 12, 10].map(row => {
    cells = screen.lines()[row].pad_end(80).char_list()[1 + 7 * column..][..6]
    cells.map(cell => "{cell}").join("").words().list().join(" ")
  })

  labels.filter(label => not label.is_empty())
}

test "u undoes one change after another, until there's nothing to undo" {
  var app = App.new(4)
  expect_shown(render(edit app, "u"), ["Nothing to undo."])
  expect_shown(render(edit app, "32" + right + "32"), ["Simmers 20 turns"])
  expect_shown(render(edit app, "u"), ["Undone.", "Simmers 16 turns", "husks ×21", "log   ×10"])
  expect_shown(render(edit app, "uuu"), ["Simmers 12 turns", "husks ×22", "log   ×12"])
  expect app.picked_pile == 2
  expect_shown(render(edit app, "u"), ["Nothing to undo.", " 20:00"])
}

test "u puts back a piece as warm as it was" {
  var app = App.new(4)
  expect_shown(render(edit app, "  " + left), ["Simmers 10 turns"])
  expect_shown(render(edit app, "xx"), ["Simmers 4 turns"])
  screen = render(edit app, "uu")
  expect_shown(screen, ["Simmers 10 turns", " 20:10", "husks ×22", "log   ×12"])
  expect labels_on(screen, 1) == ["in 4", "in 1"]
}

test "a pile that's rebuilt is cold, and u brings back the warm one" {
  var app = App.new(4)
  cold = render(edit app, "  " + left + "xx32")
  expect cold.contains("Simmers 4 turns") and labels_on(cold, 1) == ["in 7", "in 3"]
  warm = render(edit app, "uuuu")
  expect warm.contains("Simmers 10 turns") and labels_on(warm, 1) == ["in 4", "in 1"]
}

test "u carries a burning piece back a pile at a time, and the pick goes with it" {
  var app = App.new(4)
  third = render(edit app, left + left + "..")
  expect third.contains("Simmers 10 turns") and labels_on(third, 2) == ["husks6"]
  second = render(edit app, "u")
  expect second.contains("Simmers 12 turns") and labels_on(second, 1)[2..] == ["husks6"]
  expect app.picked_pile == 1
  expect labels_on(render(edit app, "u"), 0) == ["log 6", "husks6"] and app.picked_pile == 0
}

test "a refused key isn't a change, and u carries on past a change that's made after it" {
  var app = App.new(4)
  expect_shown(render(edit app, "3233"), ["There's no room", "Simmers 21 turns"])
  expect_shown(render(edit app, "u"), ["Simmers 16 turns", "log   ×11"])
  expect_shown(render(edit app, "1uu"), ["straw ×14", "husks ×22"])
  expect app.night.hearth.stack.piles[2] == [:unlit(:log, 0)]
}

test "u only works at the fire, and still does after planning and the help" {
  var app = App.new(4)
  page = render(edit app, "32" + right + "321" + right + right + "p\r")
  expect page.contains("Trip 17 turns, home 21:25: loses 2")
  expect render(edit app, "u") == page
  lanes = render(edit app, "p\t")
  expect lanes.contains("a step toward home") and render(edit app, "u") == lanes
  expect_shown(render(edit app, "? \tu"), ["Trip 17 turns, home 21:25: 3 to spare"])
  expect app.picked_pile == 3
}

test "a turn leaves nothing to undo, however it's spent" {
  (start, turn) = each(
    ("", " "),
    (" ", "w"),
    (" ".repeat(12), "e"),
    (" ".repeat(12), " "),
    ("", "p p"),
    ("", "p\rg\t"),
    ("", "\t" + up + "\t"),
    ("", "\t" + up + "h"),
  )
  var app = App.new(4)
  _ = render(edit app, start + "3" + turn)
  later = app.night
  expect render(edit app, "u").contains("Nothing to undo.") and app.night == later
}

test "a key that might have spent a turn, but didn't, leaves the change to be undone" {
  keys = each("w", "e", "g", "\t\r\t", "\th\t", left + left + ",")
  expect screen_after("3" + keys + "u") == screen_after("3u")
}

test "undoing ends a look ahead, but having nothing to undo doesn't" {
  expect screen_after("3" + up + up + "u") == screen_after("3u")
  expect_shown(screen_after(up + up + "u"), ["Nothing to undo.", "Left alone for 2 turns"])
}

test "what u said is cleared by the next change" {
  expect screen_after(each("u3", "3u3")).lines()[19].is_blank()
}

test "u does nothing in the morning, and each night starts with nothing to undo" {
  var app = App.new(4)
  dawn = render(edit app, " ".repeat(119) + "3 ")
  expect render(edit app, "u") == dawn
  expect render(edit app, each("nu", "ru")).contains("Nothing to undo.")
}

test "the keys under the fire include u" {
  expect screen_after("").lines()[22].trim()
    == "←→ pick a pile  1 2 3 lay fuel  x take back  , . tongs  ↑↓ look ahead  u undo"
}
