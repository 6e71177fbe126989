// Reads colors back from the screen.
import extra/term_ui as ui
import ./app { App }
import ./paint { Ink }
import ./view

// Returns the ink of these words where they're lowest on the screen, or none if they aren't shown
// in a single ink.
pub fn ink_of(app: App, words: Str) -> Ink? {
  var shown = copy app, session = ui.Session.new((80, 24))
  frame = session.render((edit provider) => with ui.View = edit provider { view.show(edit shown) })
  runs = frame.runs().join([])
  run = try runs.last_where(other => other.text.contains(words))
  Ink.all.first_where(ink => run.style.color == :numbered(ink.number))
}
