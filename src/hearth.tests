import ./sketch { stack_of }

fn hearth_of(sketch: Str, water: Water = full_pot) -> Hearth {
  Hearth { stack: stack_of(sketch), water }
}

test "the pot simmers from 3 heat to 10" {
  expect hearth_of("H").pot() == :too_cool
  expect hearth_of("L").pot() == :simmering
  expect hearth_of("SS H").pot() == :simmering
  expect hearth_of("SS L").pot() == :boiling_over
}

test "a dry pot scorches, unless the fire is low" {
  expect hearth_of(each("L", "SSS"), 0).pot() == :scorching
  expect hearth_of("H", 0).pot() == :too_cool
}

test "boiling over wastes water, and a cool pot keeps it" {
  expect hearth_of("L", 9).after_turn().water == 8
  expect hearth_of("SSS", 9).after_turn().water == 6
  expect hearth_of("SSS", 2).after_turn().water == 0
  expect hearth_of("H", 9).after_turn().water == 9
}

test "the forecast says when the simmer stops, and why" {
  expect hearth_of("").forecast() == Forecast { turns: 0, ending: :too_cool }
  expect hearth_of("L l").forecast() == Forecast { turns: 6, ending: :too_cool }
  expect hearth_of("L l", 4).forecast() == Forecast { turns: 4, ending: :scorching }
  expect hearth_of("Ls s").forecast() == Forecast { turns: 1, ending: :boiling_over }
}

test "the forecast stops at the first gap, even if the simmer comes back" {
  expect hearth_of("Sh l").forecast() == Forecast { turns: 2, ending: :too_cool }
}

test "logs with husks on top carry the fire across the hearth" {
  expect hearth_of("LH lh lh lh lh lh lh").forecast().turns == 30
}

test "the turns that simmer or scorch are counted past a gap" {
  expect hearth_of("SS L").turns_spent(:simmering, 10) == 4
  expect hearth_of("L", 2).turns_spent(:scorching, each(6, 10)) == 4
  expect hearth_of("L", 2).turns_spent(:scorching, 3) == 1
}
