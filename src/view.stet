// Puts the screen together, and passes keys to the app.
import extra/term_ui as ui
import extra/tui { Frame }
import ./app { App }
import ./calls_view
import ./help_view
import ./lanes_view
import ./morning_view
import ./paint { Ink, put, put_keys }
import ./status_view
import ./trip_view
import ./yard_view

// Flames flicker at this pace. The night itself only moves when the player spends a turn.
const beat_period = 400ms

const message_row = paint.rule_row + 1

const quit_question =
  "Leave the pot, and lose this night? Press y to quit, or any other key to stay."

const stacking_keys = [
  ("←→", "pick a pile"),
  ("1 2 3", "lay fuel"),
  ("x", "take back"),
  (", .", "tongs"),
  ("↑↓", "look ahead"),
  ("u", "undo"),
]

const planning_keys = [
  ("↑↓", "pick a call"),
  ("Enter", "add it to the trip, or remove it"),
  ("g", "go"),
]

const trip_page_keys = [("p Tab", "back"), ("Space", "wait"), ("?", "help"), ("q", "quit")]

// These go in the corner, at the end of whichever row has room.
const trip_keys = [("p", "plan"), ("g", "go")]
const trip_keys_left = 61

const lanes_keys = [
  ("←↑↓→", "walk"),
  ("h", "a step toward home"),
  ("Tab", "the fire"),
  ("Space", "wait"),
  ("?", "help"),
  ("q", "quit"),
]

const yard_keys = [
  ("Tab", "the lanes"),
  ("w", "water"),
  ("e", "ember"),
  ("Space", "wait"),
  ("?", "help"),
  ("q", "quit"),
]

pub fn show(edit app: App) {
  _ = ui.every("flicker", beat_period)
  beat = Size(ui.elapsed().ms() / beat_period.ms())

  ui.with_size((columns, rows) => {
    has_room = columns >= paint.columns and rows >= paint.rows
    ui.on_event(event => {
      :key(key, :plain) = event else return false
      if has_room { app.press(key) } else { app.press_while_hidden(key) }
      if app.has_quit { ui.quit() }
      true
    })

    ui.canvas((edit window) => {
      window.put_frame(0, 0, paint.blank((window.columns, window.rows)))
      if has_room { draw_centered(edit window, app, beat) } else { draw_notice(edit window, app) }
    })
  })
}

// This is all that a window shows if it's too small for the game.
fn draw_notice(edit window: Frame, app: App) {
  if app.pause is some(:asking_to_quit) {
    put(edit window, 0, 0, "Lose this night?", :danger)
    put(edit window, 0, 1, "Press y to quit.", :danger)
  } else {
    put(edit window, 0, 0, "Please make the window")
    put(edit window, 0, 1, "at least {paint.columns} by {paint.rows}.")
  }
}

fn draw_centered(edit window: Frame, app: App, beat: Size) {
  var frame = paint.blank((paint.columns, paint.rows))
  draw(edit frame, app, beat)
  window.put_frame((window.columns - paint.columns) / 2, (window.rows - paint.rows) / 2, frame)
}

fn draw(edit frame: Frame, app: App, beat: Size) {
  if app.pause is some(:help) { return help_view.draw(edit frame) }
  if app.night.is_over() {
    return morning_view.draw(edit frame, app.night, app.night_number)
  }

  status_view.draw(edit frame, app.night)
  draw_message(edit frame, app)
  trip_view.draw_line(edit frame, app)
  match app.screen {
    :scene(:yard) => {
      yard_view.draw(edit frame, app, beat)
      calls_view.draw(edit frame, 11, app.night, app.trip)
      put_keys(edit frame, 22, stacking_keys)
      put_keys(edit frame, 23, yard_keys)
      put_keys(edit frame, 23, trip_keys, left: trip_keys_left)
    }
    :scene(:lanes) => {
      lanes_view.draw(edit frame, app.night)
      calls_view.draw(edit frame, 3, app.night, app.trip)
      lanes_view.draw_choices(edit frame, app)
      put_keys(edit frame, 22, trip_keys, left: trip_keys_left)
      put_keys(edit frame, 23, lanes_keys)
    }
    :trip_page(_, picked_row) => {
      trip_view.draw_page(edit frame, app, picked_row)
      put_keys(edit frame, 22, planning_keys)
      put_keys(edit frame, 23, trip_page_keys)
    }
  }
}

// The question about quitting only covers the message, which is still there if she stays.
fn draw_message(edit frame: Frame, app: App) {
  put(edit frame, 0, paint.rule_row, "─".repeat(paint.columns), :earth)
  if app.pause is some(:asking_to_quit) {
    _ = paint.put_paragraph(edit frame, 1, message_row, quit_question, :danger)
  } else if app.message is some(message) {
    ink: Ink = if message.is_warning { :danger } else { :plain }
    _ = paint.put_paragraph(edit frame, 1, message_row, message.text, ink)
  }
}
