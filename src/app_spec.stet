// The terms that the claims about undoing use, and the one claim that takes two keys to state.
part of app

spec fn is_at_fire(app: App) -> Bool {
  app.scene is :yard and not app.is_planning and app.pause is none and not app.night.is_over()
}

// What any key but u does to the history.
spec fn is_remembered(before: App, after: App) -> Bool {
  if after.night.turn != before.night.turn { return after.history.is_empty() }
  if after.night == before.night { return after.history == before.history }
  last = after.history.last() else return false
  after.history == before.history + [last]
    and last.night == before.night
    and last.cursor == before.cursor
}

// What u does at the fire.
spec fn is_undone(before: App, after: App) -> Bool {
  last = before.history.last() else return after == App { ..before, message: after.message }
  before.history == after.history + [last]
    and after.night == last.night
    and after.cursor == last.cursor
}

// Whether all that she could go back to is this same moment at home, with the same fuel.
spec fn is_history_safe(app: App) -> Bool {
  every earlier in app.history {
    night.is_restacked(earlier.night, app.night) and app.night.is_at_home()
  }
}

// If a key changes the stack in no time, then u puts the night and the pick back exactly.
pub fn is_slip_undone(before: App, key: Key) -> Bool {
  claim result

  var app = before
  app.press(key)
  is_slip = app.night.turn == before.night.turn and app.night.hearth != before.night.hearth
  if key == :char('u') or before.night.is_over() or not is_slip { return true }
  app.press(:char('u'))
  app.night == before.night and app.cursor == before.cursor
}
