// Draws the rows at the top of the screen, which say how the pot is doing.
import extra/tui { Frame }
import ./clock
import ./hearth { Hearth, Pot }
import ./morning
import ./night { Night }
import ./paint { Ink, put }
import ./village

// The chart's first bar, which is the coming turn, is in this column, and so is the water above it.
const chart_left = 43

// The chart looks far enough ahead to show the end of the longest simmer.
const chart_turns = hearth.full_pot + 4
const chart_bars: [Str; 7] = ["▁", "▂", "▃", "▄", "▅", "▆", "▇"]

table pot_ink(pot: Pot) -> Ink {
  :too_cool     => :cold
  :simmering    => :good
  :boiling_over => :danger
  :scorching    => :danger
}

table trouble(pot: Pot) -> Str {
  :too_cool     => "is too cool"
  :simmering    => "simmers"
  :boiling_over => "boils over"
  :scorching    => "boils dry"
}

// Draws a bar for each coming turn. Its height is the heat, and its color is what the pot does.
fn draw_heat_chart(edit frame: Frame, row: Int, now: Hearth) {
  var future = now
  for turn in 0..chart_turns {
    heat = future.stack.heat()
    bar = if heat == 0 { "·" } else { chart_bars.get(heat / 2) else "█" }
    put(edit frame, chart_left + turn, row, bar, pot_ink(future.pot()))
    future = future.after_turn()
  }
}

fn draw_forecast(edit frame: Frame, tonight: Night) {
  forecast = tonight.hearth.forecast()
  if tonight.hearth.stack.is_out() {
    put(edit frame, 1, 1, "No simmer! The fire is out: get an ember.", :danger)
  } else if forecast.turns == 0 {
    put(edit frame, 1, 1, "No simmer! The pot {trouble(forecast.ending)}.", :danger)
  } else {
    put(edit frame, 1, 1, "Simmers {clock.turns(forecast.turns)}", :good)
    afterward: Text = if tonight.simmers_until_dawn() {
      "enough for the night"
    } else {
      "then it {trouble(forecast.ending)}"
    }

    paint.add(edit frame, ", {afterward}", :faint)
  }
}

// Says how much of the simmer will be left if she turns back now, and marks that turn on the chart.
fn draw_way_home(edit frame: Frame, tonight: Night) {
  walk = village.distance(tonight.spot, village.home)
  spare = tonight.hearth.forecast().turns - walk
  put(edit frame, chart_left + walk, 2, "^ home", :faint)
  put(edit frame, 1, 2, "Home is {clock.turns(walk)} away", :faint)
  if tonight.turn + walk > clock.dawn { return paint.add(edit frame, ": out at dawn") }
  if tonight.simmers_until_dawn() { return }

  if hearth.is_enough_to_spare(spare) {
    paint.add(edit frame, ": {spare} to spare")
  } else if spare >= 0 {
    paint.add(edit frame, ": {spare} to spare. Hurry!", :flame)
  } else {
    paint.add(edit frame, ": {-spare} too many!", :danger)
  }
}

pub fn draw(edit frame: Frame, tonight: Night) {
  now = tonight.hearth
  put(edit frame, 1, 0, clock.time_of(tonight.turn), :heading)
  paint.add(edit frame, "  Dawn in {clock.dawn - tonight.turn}", :faint)
  put(edit frame, 22, 0, "Cooked {tonight.cooked}/{night.turns_to_cook}")
  put(edit frame, chart_left, 0, "Water {now.water}", :cold)
  paint.add(edit frame, "  Heat {now.stack.heat()}", pot_ink(now.pot()))
  paint.add(edit frame, " (simmer {hearth.min_simmer_heat}-{hearth.max_simmer_heat})", :faint)
  draw_forecast(edit frame, tonight)
  draw_heat_chart(edit frame, 1, now)
  if not tonight.is_at_home() { draw_way_home(edit frame, tonight) }
  if tonight.scorched > 0 {
    put(edit frame, 65, 2, "Scorched {tonight.scorched}/{morning.turns_to_burn}", :danger)
  }
}
