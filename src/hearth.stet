// The pot on its fire, and the forecast of how long it will simmer.
import ./stack { Stack }

pub const min_simmer_heat = 3
pub const max_simmer_heat = 10
pub const full_pot = 32

// A simmering turn uses one measure of water.
pub type Water = Int where 0 <= it <= full_pot

pub table Pot  | water_used: u8 {
  too_cool     | 0
  simmering    | 1
  boiling_over | 3
  scorching    | 0
}

pub data Hearth { stack: Stack, water: Water }

// Returns what the pot does in the coming turn.
pub fn Hearth.pot(self) -> Pot {
  // It takes both water and a moderate fire to simmer.
  claim (result is :simmering) == (@water > 0 and 3 <= @stack.heat() <= 10)

  // A pot with any water in it never scorches, and nor does a dry one over a low fire.
  claim (result is :scorching) == (@water == 0 and @stack.heat() >= 3)
  claim (result is :boiling_over) == (@water > 0 and @stack.heat() > 10)

  heat = @stack.heat()
  if heat < min_simmer_heat { return :too_cool }
  if @water == 0 { return :scorching }
  if heat > max_simmer_heat { :boiling_over } else { :simmering }
}

pub fn Hearth.after_turn(self) -> Hearth {
  claim result.stack == @stack.after_turn()

  // Simmering uses one measure, and boiling over uses three, or as many as there are.
  claim @water - result.water == match @pot() {
    :simmering => 1
    :boiling_over => min(3, @water)
    :too_cool | :scorching => 0
  }

  Hearth { stack: @stack.after_turn(), water: max(@water - @pot().water_used, 0) }
}

// The hearth after some turns in which nobody touches it.
pub spec fn left_alone(hearth: Hearth, turns: Int) -> Hearth {
  if turns <= 0 { hearth } else { left_alone(hearth, turns - 1).after_turn() }
}

// The pot simmers for `turns` more turns, and then does what `ending` says.
pub data Forecast { turns: Water, ending: Pot }

pub fn Hearth.forecast(self) -> Forecast {
  // The forecast is neither too hopeful nor too gloomy.
  claim every turn in 0..result.turns { left_alone(self, turn).pot() is :simmering }
  claim left_alone(self, result.turns).pot() == result.ending and result.ending is not :simmering
  claim terminates

  var future = self, turns = 0
  while future.pot() is :simmering {
    invariant turns >= 0 and turns + future.water == @water
    invariant future == left_alone(self, turns)
    invariant every turn in 0..turns { left_alone(self, turn).pot() is :simmering }
    decreases future.water

    future = future.after_turn()
    turns += 1
  }

  Forecast { turns, ending: future.pot() }
}

// New fuel takes a while to catch, so she should be home a little before the simmer stops.
const turns_to_rebuild = 3

pub fn is_enough_to_spare(turns: Int) -> Bool { turns > turns_to_rebuild }

// How many of the coming turns the pot spends like this, if nobody touches the hearth.
pub spec fn count_left_alone(hearth: Hearth, pot: Pot, turns: Int) -> Int {
  range_list(0, turns).count(turn => left_alone(hearth, turn).pot() == pot)
}

// Unlike the forecast, this count goes on past a gap.
pub fn Hearth.turns_spent(self, pot: Pot, turns: Size) -> Size {
  claim result == count_left_alone(self, pot, turns)

  var future = self, count = 0
  for turn in 0..turns {
    invariant future == left_alone(self, turn) and count == count_left_alone(self, pot, turn)

    if future.pot() == pot { count += 1 }
    future = future.after_turn()
  }

  count
}
