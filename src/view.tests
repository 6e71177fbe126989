// A Session runs the view with no terminal.

fn render(edit app: App, keys: Str, size: (Int, Int) = (80, 24)) -> Text {
  var session = ui.Session.new(size)
  session.send_keys(keys, uses_alt: false)
  session.render((edit provider) => with ui.View = edit provider { show(edit app) }).text()
}

// Returns the text on the screen after these keys are typed at the start of a night.
fn screen_after(keys: Str) -> Text {
  var app = App.new()
  render(edit app, keys)
}

test "the fire burns down a turn at a time" {
  expect screen_after("").contains("log6")
  expect screen_after("  ").contains("log4")
}

test "the forecast counts down, and says when the simmer has stopped" {
  expect screen_after("").contains("Simmers 12 turns, then it is too cool")
  expect screen_after(" ".repeat(11)).contains("Simmers 1 turn,")
  expect screen_after(" ".repeat(12)).contains("No simmer! The pot is too cool.")
}

test "a window that's too small says so" {
  var app = App.new()
  expect render(edit app, "", each((79, 24), (80, 23))).contains("at least 80 by 24")
}

test "a screen of any size can be drawn" (columns: u8, rows: u8) {
  var app = App.new()
  _ = render(edit app, "", (Int(columns), Int(rows)))
}
