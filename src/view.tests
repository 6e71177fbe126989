// The screen as a whole: quitting, the window's size, and what holds whatever keys are pressed.
// Each part of the screen has its tests beside its own view.
import random
import ./clock
import ./night { Night }
import ./schedule { Call }
import ./screen_helpers { Window, down, ink_of, left, message_after, render, right, up }
import ./scripts { Script }
import ./village { Place }
import ./walk_helpers { take_step, walk_to }

const all_keys: [Str] = [
  up,
  down,
  left,
  right,
  "\t",
  "\r",
  " ",
  "1",
  "2",
  "3",
  "x",
  "u",
  ",",
  ".",
  "w",
  "e",
  "h",
  "p",
  "g",
  "?",
]

fn random_keys(edit rng: random.Rng) -> Text {
  List.filled_by(10, _ => all_keys[rng.below(all_keys.size)]).join("")
}

// A frame drops whatever falls outside it, so this draws on a larger one as well, and compares.
fn expect_nothing_cut_off(app: App) {
  var screen = Frame.new((80, 24)), roomy = Frame.new((160, 48))
  draw(edit screen, app, 0)
  draw(edit roomy, app, 0)
  expect screen.text().trim_end() == roomy.text().trim_end()
}

test "quitting in the middle of a night has to be confirmed" {
  (keys, has_quit) =
    each(("q", true), (" q", false), (" qq", false), (" qny", false), (" qy", true))
  var app = App.new(1)
  _ = render(edit app, keys)
  expect app.has_quit == has_quit
}

test "the key that declines to quit does nothing else, and the message comes back" {
  var app = App.new(4)
  expect message_after(edit app, " xq")
    == "Leave the pot, and lose this night? Press y to quit, or any other key to stay."
  expect ink_of(app, "Leave the pot") == :danger
  asked = app.night
  expect message_after(edit app, "3") == "There's nothing there." and app.night == asked
}

test "declining to quit leaves the trip page open, with its pick and its way back" {
  var app = App.new(4)
  page = render(edit app, " \tp" + down + "qn")
  expect page.contains("Plan a trip") and page.contains(">   Hear of the Kitchen Gods")
  expect render(edit app, "\t").contains("a step toward home")
}

test "in a larger window, the game is centered" {
  var app = App.new(4)
  expect render(edit app, "", (100, 30)).lines()[3].starts_with(" ".repeat(11) + "20:00")
}

test "a window that's too small says so" {
  var app = App.new(1)
  expect render(edit app, "", each((79, 24), (80, 23))).contains("at least 80 by 24")
}

test "the night doesn't go by behind the notice that the window is too small" {
  var app = App.new(1)
  _ = render(edit app, "   ", (70, 20))
  expect app.night.turn == 0
}

test "in a window that's too small, q asks where she can see it, and y quits" {
  var app = App.new(1)
  _ = render(edit app, " ")
  expect render(edit app, "q", (70, 20)).contains("Press y to quit")
  expect render(edit app, "n", (70, 20)).contains("at least 80 by 24") and not app.has_quit
  _ = render(edit app, "qy", (70, 20))
  expect app.has_quit
}

test "the keys stop and start as the window is resized" {
  var app = App.new(1), window = Window.new()
  for (size, turn) in [((80, 24), 1), ((79, 24), 1), ((100, 30), 2), ((0, 0), 2), ((80, 24), 3)] {
    window.resize(size)
    _ = window.frame_after(edit app, " ")
    expect (size, app.night.turn) == (size, turn)
  }
}

test "a screen of any size can be drawn" (columns: u8, rows: u8) {
  var app = App.new(1)
  _ = render(edit app, "", (Int(columns), Int(rows)))
}

test "in any window, a key that changes the game changes the screen" (number: u32, seed: u32) {
  sizes = [(80, 24), (132, 50), (79, 24), (80, 23), (24, 2)]
  keys = all_keys + ["q", "n", "r"]
  var app = App.new(number), rng = random.new(seed)
  for _ in 0..rng.below(140) { app.press(:char(' ')) }
  for _ in 0..30 {
    (key, size) = (keys[rng.below(keys.size)], sizes[rng.below(sizes.size)])
    before = app
    screen = render(edit app, "", size)
    is_unseen = render(edit app, key, size) == screen
    if app.has_quit { return }
    if is_unseen {
      expect (key, size, app.night, app.pause) == (key, size, before.night, before.pause)
      expect (key, size, app.trip) == (key, size, before.trip)
    }
  }
}

test "from dusk to dawn, nothing runs off the screen" (number: u32, seed: u32) {
  var app = App.new(number), rng = random.new(seed)
  while not app.night.is_over() {
    _ = render(edit app, random_keys(edit rng))
    expect_nothing_cut_off(app)
  }
}

test "whichever calls meet at a place, each is shown whole, and so are the keys" {
  place = each(Place.all)
  local = Script.all.filter(script => script.steps().any(step => step.0 == place))
  var tonight = Night.new(local.map(script => Call { script, opens: 0, closes: clock.dawn }))
  for script in local {
    for _ in 0..each(0..=script.steps().size) { take_step(edit tonight, script) }
  }

  walk_to(edit tonight, place)
  var app = App { night_number: 1, night: tonight, screen: :scene(:lanes) }
  expect_nothing_cut_off(app)
  screen = render(edit app, "")
  for script in app.choices() {
    expect screen.contains("{script.title} {tonight.steps_done(script)}/{script.steps().size}")
  }

  expect screen.contains("←↑↓→ walk  h a step toward home")
  expect screen.contains("  p plan  g go")
  expect screen.contains("Tab the fire  Space wait  ? help  q quit")
}

test "whatever keys are pressed, the forecast on the screen comes true" (number: u32, seed: u32) {
  var app = App.new(number), rng = random.new(seed)
  for _ in 0..rng.below(60) { _ = render(edit app, random_keys(edit rng)) }

  screen = render(edit app, "!")
  if app.night.is_over() { return }
  promised = if screen.contains("No simmer!") {
    0
  } else {
    screen.lines()[1].words().get(1)?.to_int() else panic("no forecast")
  }

  // She waits until a turn fails to count, or until dawn.
  before = app.night
  while not app.night.is_over()
      and app.night.cooked - before.cooked == app.night.turn - before.turn {
    app.press(:char(' '))
  }

  expect app.night.cooked - before.cooked == min(promised, clock.dawn - before.turn)
}
