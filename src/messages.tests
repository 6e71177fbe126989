// What the messages say, their colors, and how long they stay. app.tests compares that last with a
// model, over whole nights.
import ./app { App }
import ./paint { Ink }
import ./screen_helpers { down, ink_of, left, message_after, render, right, screen_after, up }

const no_call_left = "You're home, with no call left to do."

test "a refusal says why" {
  expect screen_after(left.repeat(9) + "x").contains("That's alight")
}

test "each refusal gives its own reason, in red, and takes no time" {
  var app = App.new(4)
  for (keys, reason) in [
    ("w", "The pot is full already."),
    ("e", "There's still a flame. Lay some straw against it."),
    ("x", "There's nothing there."),
    ("\t" + left, "No lane goes that way."),
  ] {
    expect message_after(edit app, keys) == reason and ink_of(app, reason) == :danger
  }

  expect render(edit app, "").starts_with(" 20:00")
}

test "fetching an ember is news" {
  var app = App.new(4)
  expect message_after(edit app, " ".repeat(12) + "e")
    == "You bring an ember from the kitchen stove."
}

test "a message is only red if the key couldn't do what she asked" {
  (keys, words, ink) = each(
    ("", "says Grandmother", Ink.plain),
    (" ", "Five minutes pass.", Ink.plain),
    ("3u", "Undone.", Ink.plain),
    ("g", no_call_left, Ink.plain),
    ("u", "Nothing to undo.", Ink.danger),
    ("\t\r", "Nobody needs you", Ink.danger),
    (" ".repeat(15) + "p\r", "That call would close", Ink.danger),
  )
  var app = App.new(4)
  expect message_after(edit app, keys).contains(words) and ink_of(app, words) == ink
}

test "news stays until the next turn, even if that turn brings none" {
  var app = App.new(4)
  for keys in [" w", "\t"] {
    expect message_after(edit app, keys) == "You ladle in hot water until it covers the cakes."
  }

  expect message_after(edit app, up) == ""
  expect message_after(edit app, "h") == "You're back at the pot."
}

test "advice and a story's line stay as she moves the pick, plans and switches screens" {
  var app = App.new(4)
  advice = message_after(edit app, "")
  expect advice.contains("says Grandmother")
  expect message_after(edit app, right + "p\r\t") == advice
  line = message_after(edit app, "ggggg")
  expect line.starts_with("The old scholar's hands are too cold")
  for key in ["\t", "\t", "p", down, "p"] { expect message_after(edit app, key) == line }
}

test "a refusal at the fire stays through a look ahead and the help, until the pick moves" {
  var app = App.new(4)
  for keys in ["3233", up, down, "? "] {
    expect message_after(edit app, keys) == "There's no room for more there, under the pot."
  }

  expect message_after(edit app, right) == ""
}

test "a refusal on the trip page stays until the pick moves" {
  var app = App.new(4)
  for keys in ["p" + down + "\r" + down + "\r" + up + up + "\r", up] {
    expect message_after(edit app, keys) == "That call would close before you could finish it."
  }

  expect message_after(edit app, down) == ""
}

test "having no call left to do is no longer said once she goes to plan one" {
  var app = App.new(4)
  expect message_after(edit app, "g") == no_call_left
  for keys in ["p", "\r", "p32"] { expect message_after(edit app, keys) == "" }
}
