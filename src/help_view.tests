// The help, and the keys that close it.
import ./app { App }
import ./morning
import ./screen_helpers { render, screen_after }

test "the help fits on one page, and the key that closes it does nothing else" {
  page = screen_after("?").lines()[..22].map(row => row.trim()).join(" ")
  expect page.contains(opening)
  for (title, text) in sections() { expect page.contains("{title}. {text}") }
  expect screen_after("? ") == screen_after("")
}

test "the help explains trips and burning, and ends above its keys" {
  rows = screen_after("?").lines()
  help = rows.map(row => row.trim()).join(" ")
  expect help.contains("six scorching turns burn the cakes") and morning.turns_to_burn == 6
  expect help.contains("Topping up takes a turn, which can still scorch.")
  expect help.contains("Press p to pick calls") and help.contains("g takes one turn of the trip.")
  expect rows[22].is_blank() and rows[23].trim() == "Any key go to the pot  ? brings this page back"
}

test "Shift-Tab, Ctrl-A and Alt-X leave the help open, and a plain key closes it" {
  var app = App { ..App.new(4), pause: :help }
  help = render(edit app, "")
  expect help.contains("Any key go to the pot")
  expect render(edit app, each("\x1b[Z", "\x01", "\x1bx")) == help
  expect render(edit app, "z").starts_with(" 20:00")
}
