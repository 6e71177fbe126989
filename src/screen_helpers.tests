// Helpers that type into the game and read the screen back. A Session needs no terminal.
import extra/term_ui as ui
import extra/tui { Frame }
import ./app { App }
import ./paint { Ink }
import ./view

pub const up = "\x1b[A"
pub const down = "\x1b[B"
pub const right = "\x1b[C"
pub const left = "\x1b[D"

pub type Window { session: ui.Session }

pub fn Window.new(size: (Int, Int) = (80, 24)) -> Window {
  Window { session: ui.Session.new(size) }
}

pub fn Window.resize(edit self, size: (Int, Int)) { @session.resize(size) }

pub fn Window.frame_after(edit self, edit app: App, keys: Str) -> Frame {
  @session.send_keys(keys)
  @session.render((edit provider) => with ui.View = edit provider { view.show(edit app) })
}

// Types these keys into a new window, and returns the text on the screen.
pub fn render(edit app: App, keys: Str, size: (Int, Int) = (80, 24)) -> Text {
  var window = Window.new(size)
  window.frame_after(edit app, keys).text()
}

// Returns the ink of these words where they're lowest on the screen, or none if they aren't shown
// in a single ink.
pub fn ink_of(app: App, words: Str) -> Ink? {
  var shown = copy app, window = Window.new()
  runs = window.frame_after(edit shown, "").runs().join([])
  run = try runs.last_where(other => other.text.contains(words))
  Ink.all.first_where(ink => run.style.color == :numbered(ink.number))
}

// Returns the text on the screen after these keys are typed at the start of night 1.
pub fn screen_after(keys: Str) -> Text {
  var app = App.new(1)
  render(edit app, keys)
}

// Types these keys, and returns the message.
pub fn message_after(edit app: App, keys: Str) -> Text {
  render(edit app, keys).lines()[19..21].map(row => row.trim()).join(" ").trim()
}
