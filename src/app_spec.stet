// The terms that the claims about undoing and replies use, and the one claim that takes two keys to
// state.
part of app

spec fn is_at_fire(app: App) -> Bool {
  app.screen is :scene(:yard) and app.pause is none and not app.night.is_over()
}

// What any key but u does to the history.
spec fn is_remembered(before: App, after: App) -> Bool {
  if after.night.turn != before.night.turn { return after.history.is_empty() }
  if after.night == before.night { return after.history == before.history }
  last = after.history.last() else return false
  after.history == before.history + [last]
    and last.night == before.night
    and last.picked_pile == before.picked_pile
}

// What u does at the fire.
spec fn is_undone(before: App, after: App) -> Bool {
  last = before.history.last() else return after == App { ..before, message: after.message }
  before.history == after.history + [last]
    and after.night == last.night
    and after.picked_pile == last.picked_pile
}

// Whether all that she could go back to is this same moment at home, with the same fuel.
spec fn is_history_safe(app: App) -> Bool {
  every earlier in app.history {
    night.is_restacked(earlier.night, app.night) and app.night.is_at_home()
  }
}

// If a key changes the stack in no time, then u puts the night and the pick back exactly.
pub fn is_slip_undone(before: App, key: Key) -> Bool {
  claim result

  var app = before
  app.press(key)
  is_slip = app.night.turn == before.night.turn and app.night.hearth != before.night.hearth
  if key == :char('u') or before.night.is_over() or not is_slip { return true }
  app.press(:char('u'))
  app.night == before.night and app.picked_pile == before.picked_pile
}

spec fn has_reply(app: App) -> Bool { app.message is some(message) and message.kind is :reply }

spec fn has_plain_reply(app: App, text: Str) -> Bool {
  app.message is some(message)
    and message.kind is :reply
    and message.text == text
    and not message.is_warning
}

// Whether the time, the stack, the trip, a pick or the screen has changed.
spec fn has_moved_on(before: App, after: App) -> Bool {
  after.night.turn != before.night.turn
    or after.night.hearth.stack != before.night.hearth.stack
    or after.trip != before.trip
    or after.picked_pile != before.picked_pile
    or after.screen != before.screen
}

// If a key moves on, the only reply that can follow is a true one about where that key has led.
spec fn is_reply_in_place(before: App, key: Key, after: App) -> Bool {
  if not has_reply(after) or not has_moved_on(before, after) { return true }
  match key {
    :char('u') => has_plain_reply(after, "Undone.") and after.history.size < before.history.size
    :char('g') if not trip.is_trip_in(before.night, before.trip.calls) => true
    :char('g') => has_plain_reply(after, "You're home, with no call left to do.")
      and trip.is_over(after.night, after.trip.calls)
    else => false
  }
}

// Until a turn is spent, a message only gives way to a reply, unless it's a reply and she moves on.
spec fn is_message_kept(before: App, after: App) -> Bool {
  after.night.turn != before.night.turn
    or after.message == before.message
    or has_reply(after)
    or (has_reply(before) and has_moved_on(before, after) and after.message is none)
}
