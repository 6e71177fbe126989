// Helpers that plan a trip with the keys and read it back, and some fires to leave behind.
import ./app { App }
import ./screen_helpers { down, left, render, right, up }
import ./scripts { Script }

pub const first_fire = "32" + right + "32"

pub const drying_fire = first_fire + right + "32" + right + "321" + right + "322"

// She lets the first fire die. Three turns later, an ember has lit one that simmers for 20 turns.
pub const second_fire =
  left + left + "32" + (right + "32").repeat(6) + left.repeat(6) + "1w" + right + "e "

// Moves to a call on the trip page, and presses Enter.
pub fn enter_on(edit app: App, script: Script) -> Text {
  row = app.night.calls_ahead().find_where(call => call.script == script)
    else panic("it isn't listed")
  render(edit app, up.repeat(Script.all.size) + down.repeat(row) + "\r")
}

// Night 4 after these keys, with these calls added on the trip page, which is left open.
pub fn planned(keys: Str, scripts: [Script]) -> App {
  var app = App.new(4)
  _ = render(edit app, keys + "p")
  for script in scripts { _ = enter_on(edit app, script) }
  app
}

// Returns the trip line, which is empty if there's none.
pub fn line_in(screen: Str) -> Text { screen.lines()[18].replace("─", "").trim() }

// Returns a call's row on the trip page, with single spaces.
pub fn row_of(screen: Str, script: Script) -> Text {
  rows = screen.lines()
  row = rows[..18].first_where(line => line.contains(script.title)) else panic("it isn't shown")
  row.words().list().join(" ")
}

// Returns what a call's row says after its closing time.
pub fn timing_in(screen: Str, script: Script) -> Text {
  row = row_of(screen, script)
  row[(row.find(':') else panic("no closing time")) + 4..]
}
