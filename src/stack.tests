import ./sketch { stack_of, sketch_of }

// Returns how the stack looks after this many turns.
fn after(turns: Int, sketch: Str) -> Text {
  var stack = stack_of(sketch)
  for _ in 0..turns { stack = stack.after_turn() }
  sketch_of(stack)
}

test "straw, husks and a log catch in sequence" {
  expect after(1, "Sh l") == "Sh l"
  expect after(2, "Sh l") == "H l"

  // The log needs all of the straw's 8 heat and all of the husks' 12.
  expect after(7, "Sh l") == "H l"
  expect after(8, "Sh l") == "- L"
}

test "one log can't light the next by itself" {
  expect after(each(1..6), "L l") == "L l"
  expect after(6, "L l") == "- l"
}

test "heat doesn't cross a gap, go round a corner or wrap around the hearth" {
  expect after(1, "S - s") == "S - s"
  expect after(1, "S ls") == "S ls"
  expect after(1, "S - - - - - s") == "S - - - - - s"
}

test "heat goes up, down and to both sides" { expect after(1, "ls sSs ls") == "lS SSS lS" }

test "fire moves one piece a turn, in either direction" {
  expect after(1, "s s S s s") == "s S S S s"
}

test "a piece that's left without heat for a turn goes cold" {
  var stack = stack_of("S l").after_turn().after_turn()
  expect stack.piles[1] == [:unlit(:log, 8)]
  expect stack.after_turn().piles[1] == [:unlit(:log, 0)]
}

test "what rests on a piece drops when it burns away" { expect after(2, "Slh") == "lh" }

test "the pot gets the heat of everything that's alight" { expect stack_of("LH sl S").heat() == 9 }

test "each unlit piece knows when it will catch, even if it drops first" {
  stack = stack_of("Sh l - s")
  expect stack.turns_until_catch(0, 1) == 2
  expect stack.turns_until_catch(1, 0) == 8
  expect stack.turns_until_catch(3, 0) is none
  expect stack_of("L Sls").turns_until_catch(1, 1) == 6
  expect stack_of("L Sls").turns_until_catch(1, 2) == 7
}
