// Draws the list of calls beside the scene, and gives the other views their words and marks.
import extra/tui { Frame }
import ./night { Night }
import ./paint { Ink, panel_left, put }
import ./schedule { Call }
import ./scripts { Script, Step }
import ./trip { Trip }
import ./village

const last_row = paint.rule_row - 1

// What tells a story from an errand, wherever it's shown.
pub data Mark { symbol: Str, ink: Ink }

pub fn mark_of(script: Script) -> Mark {
  if script.is_story() {
    Mark { symbol: "♪", ink: :blossom }
  } else {
    Mark { symbol: "!", ink: :flame }
  }
}

pub fn places_of(steps: [Step]) -> Text {
  place = steps[0].0
  (onward, _) = steps.first_where(step => step.0 != place) else return place.title
  "{place.title} → {onward.title}"
}

pub fn reward_of(script: Script) -> Text {
  if script.kind is :errand(fuel, count) { "+{fuel.amount(count)}" } else { "a story" }
}

fn draw_call(edit frame: Frame, row: Int, tonight: Night, call: Call, number: Int?) {
  steps = tonight.steps_left(call.script)
  place = steps[0].0
  is_open = call.is_open(tonight.turn)
  mark = mark_of(call.script)
  (ink, mark_ink) = if is_open { (Ink.plain, mark.ink) } else { (Ink.faint, Ink.faint) }

  put(edit frame, panel_left, row, if number is some(shown) { "{shown} " } else { "" }, :heading)
  paint.add(edit frame, "{mark.symbol} ", mark_ink)
  paint.add(edit frame, places_of(steps), ink)
  put(edit frame, panel_left + 21, row, reward_of(call.script).pad_start(8), mark_ink)

  walk = village.distance(tonight.spot, place.spot())
  work = scripts.turns_for(steps)
  left = call.closes - tonight.turn
  put(edit frame, panel_left + 2, row + 1, "{walk} away, takes {work}, ", :faint)
  timing = if is_open { "{left} left" } else { "in {call.opens - tonight.turn}" }
  paint.add(edit frame, timing, if trip.is_in_reach(tonight, call) { :faint } else { :danger })
}

// The trip's calls come first, then those that she could still finish, and then the rest.
fn calls_in_order(tonight: Night, planned: Trip) -> List<Call> {
  others = tonight.calls_ahead().filter(call => not planned.calls.has(call))
  planned.calls + others.sorted_by(call => not trip.is_in_reach(tonight, call))
}

// Lists as many calls as fit below `top`.
pub fn draw(edit frame: Frame, top: Size, tonight: Night, planned: Trip) {
  require top < last_row

  calls = calls_in_order(tonight, planned)
  shown = calls.first_items((last_row - top) / 2)
  put(edit frame, panel_left, top, "Around the village", :heading)
  if calls.size > shown.size {
    paint.add(edit frame, "  +{calls.size - shown.size} more", :faint)
  }

  if calls.is_empty() {
    put(edit frame, panel_left, top + 1, "Everyone is asleep.", :faint)
  }

  for index, call in shown {
    draw_call(edit frame, top + 1 + 2 * index, tonight, call, planned.number_of(call))
  }
}
