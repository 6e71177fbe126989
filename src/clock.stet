// The night's turns, and the time of day that each begins.

// A turn is five minutes, from eight in the evening until six in the morning.
pub const dawn = 120

pub type Turn = Int where 0 <= it <= dawn

pub fn time_of(turn: Size) -> Text {
  minutes = 20 * 60 + 5 * turn
  "{(minutes / 60 % 24).zero_pad(2)}:{(minutes % 60).zero_pad(2)}"
}

pub fn turns(count: Int) -> Text { count.with_noun("turn", "turns") }

expect time_of(0) == "20:00" and time_of(47) == "23:55" and time_of(48) == "00:00"
expect time_of(dawn) == "06:00"
