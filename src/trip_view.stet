// Draws the page where she plans a trip, and the line that sums it up.
import extra/tui { Frame }
import ./app { App }
import ./calls_view
import ./clock
import ./hearth
import ./paint { Ink, put }
import ./schedule { Call }
import ./trip { Leg, Timetable }

const heading_row = 3

// A call's title and its places share the space up to the reward, one from each side. No call has
// both a long title and long places.
const title_left = 4
const reward_left = 45
const closing_left = 54
const timing_left = 60

// Adds any wait to what's shown for a call that isn't too late.
fn with_waits(timing: Str, leg: Leg) -> Text {
  if leg.waits > 0 { "{timing}, waits {leg.waits}" } else { timing }
}

// Returns none if the call is too late.
fn timing_of(app: App, plan: Timetable, call: Call) -> Text? {
  if app.trip.calls.find(call) is some(index) {
    leg = try plan.legs[index]
    return with_waits("done {clock.time_of(leg.end.turn)}", leg)
  }

  longer = app.trip.timetable_with(app.night, call)
  with_waits("trip {longer.turns}", try longer.legs[app.trip.calls.size])
}

fn draw_call(edit frame: Frame, row: Int, app: App, plan: Timetable, call: Call) {
  number = app.trip.number_of(call)
  ink = if call.is_open(app.night.turn) { Ink.plain } else { Ink.faint }
  places = calls_view.places_of(app.night.steps_left(call.script))
  reward = calls_view.reward_of(call.script)

  if number is some(shown) { put(edit frame, 1, row, "{shown}".pad_start(2), :heading) }
  put(edit frame, title_left, row, call.script.title, ink)
  put(edit frame, reward_left - 1 - tui.display_width(places), row, places, :earth)
  put(edit frame, reward_left, row, reward.pad_start(8), calls_view.mark_of(call.script).ink)
  put(edit frame, closing_left, row, clock.time_of(call.closes), :faint)
  if timing_of(app, plan, call) is some(timing) {
    put(edit frame, timing_left, row, timing, if number is none { :plain } else { :good })
  } else {
    put(edit frame, timing_left, row, "too late", :danger)
  }
}

pub fn draw_page(edit frame: Frame, app: App, picked_row: Size) {
  put(edit frame, title_left, heading_row, "Plan a trip", :heading)
  calls = app.night.calls_ahead()
  if calls.is_empty() {
    return put(edit frame, title_left, heading_row + 1, "Everyone is asleep.", :faint)
  }

  put(edit frame, closing_left, heading_row, "until", :faint)
  put(edit frame, 0, heading_row + 1 + picked_row, ">", :flame)
  plan = trip.timetable(app.night, app.trip.calls)
  for index, call in calls {
    draw_call(edit frame, heading_row + 1 + index, app, plan, call)
  }
}

pub fn draw_line(edit frame: Frame, app: App) {
  if app.trip.calls.is_empty() { return }
  plan = trip.timetable(app.night, app.trip.calls)
  ending: Text = if plan.home is some(turn) { "home {clock.time_of(turn)}" } else { "out at dawn" }
  put(edit frame, 1, paint.rule_row, " Trip {clock.turns(plan.turns)}, {ending}: ")

  outlook = trip.outlook(app.night, plan.turns)
  match outlook.simmer {
    :lasts_the_night => paint.add(edit frame, "enough for the night", :good)
    :spare(turns) => {
      ink: Ink = if hearth.is_enough_to_spare(turns) { :good } else { :flame }
      paint.add(edit frame, "{turns} to spare", ink)
    }
    :loses(turns) => paint.add(edit frame, "loses {turns}", :danger)
  }

  if outlook.scorches > 0 {
    paint.add(edit frame, ", scorches {outlook.scorches}", :danger)
  }

  if outlook.is_burnt { paint.add(edit frame, ", burnt!", :danger) }
  skipped = plan.legs.count(leg => leg is none)
  if skipped > 0 { paint.add(edit frame, ", {skipped} too late", :danger) }
  paint.add(edit frame, " ")
}
