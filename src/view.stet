// Puts the screen together, and passes keys to the app.
import extra/term_ui as ui
import extra/tui { Frame }
import ./app { App }
import ./paint { put, put_keys }
import ./status_view
import ./yard_view

// Flames flicker at this pace. The night itself only moves when the player spends a turn.
const beat_period = 400ms

pub fn show(edit app: App) {
  ui.on_event(event => {
    :key(key, :plain) = event else return false
    app.press(key)
    if app.has_quit { ui.quit() }
    true
  })

  _ = ui.every("flicker", beat_period)
  beat = Size(ui.elapsed().ms() / beat_period.ms())
  ui.canvas((edit frame) => draw_centered(edit frame, app, beat))
}

fn draw_centered(edit window: Frame, app: App, beat: Size) {
  window.put_frame(0, 0, paint.blank((window.columns, window.rows)))
  if window.columns < paint.columns or window.rows < paint.rows {
    put(edit window, 0, 0, "Please make the window")
    put(edit window, 0, 1, "at least {paint.columns} by {paint.rows}.")
    return
  }

  var frame = paint.blank((paint.columns, paint.rows))
  draw(edit frame, app, beat)
  window.put_frame((window.columns - paint.columns) / 2, (window.rows - paint.rows) / 2, frame)
}

fn draw(edit frame: Frame, app: App, beat: Size) {
  status_view.draw(edit frame, app.night)
  yard_view.draw_pot(edit frame, app.night.hearth, beat)
  yard_view.draw_stack(edit frame, app.night.hearth.stack, beat)
  put_keys(edit frame, 23, [("Space", "wait"), ("q", "quit")])
}
