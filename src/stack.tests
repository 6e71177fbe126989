import ./sketch { stack_of, sketch_of }

// Returns how the stack looks after this many turns.
fn after(turns: Int, sketch: Str) -> Text {
  var stack = stack_of(sketch)
  for _ in 0..turns { stack = stack.after_turn() }
  sketch_of(stack)
}

test "straw, husks and a log catch in sequence" {
  expect after(1, "Sh l") == "Sh l"
  expect after(2, "Sh l") == "H l"

  // The log needs all of the straw's 8 heat and all of the husks' 12.
  expect after(7, "Sh l") == "H l"
  expect after(8, "Sh l") == "- L"
}

test "one log can't light the next by itself" {
  expect after(each(1..6), "L l") == "L l"
  expect after(6, "L l") == "- l"
}

test "heat doesn't cross a gap, go round a corner or wrap around the hearth" {
  expect after(1, "S - s") == "S - s"
  expect after(1, "S ls") == "S ls"
  expect after(1, "S - - - - - s") == "S - - - - - s"
}

test "heat goes up, down and to both sides" { expect after(1, "ls sSs ls") == "lS SSS lS" }

test "fire moves one piece a turn, in either direction" {
  expect after(1, "s s S s s") == "s S S S s"
}

test "a piece that's left without heat for a turn goes cold" {
  var stack = stack_of("S l").after_turn().after_turn()
  expect stack.piles[1] == [:unlit(:log, 8)]
  expect stack.after_turn().piles[1] == [:unlit(:log, 0)]
}

test "a piece that's alight counts down to nothing, however hot its neighbors are" {
  var stack = stack_of("L - L")
  stack.piles[1] = [:ember(3), :burning(:straw, 2)]
  expected: List<Pile> = [[:ember(2), :burning(:straw, 1)], [:ember(1)], []]
  for pile in expected {
    stack = stack.after_turn()
    expect stack.piles[1] == pile
  }
}

test "what rests on a piece drops when it burns away" { expect after(2, "Slh") == "lh" }

test "the pot gets the heat of everything that's alight" { expect stack_of("LH sl S").heat() == 9 }

test "each unlit piece knows when it will catch, even if it drops first" {
  stack = stack_of("Sh l - s")
  expect stack.turns_until_catch(0, 1) == 2
  expect stack.turns_until_catch(1, 0) == 8
  expect stack.turns_until_catch(3, 0) is none
  expect stack_of("L Sls").turns_until_catch(1, 1) == 6
  expect stack_of("L Sls").turns_until_catch(1, 2) == 7
}

// A plain model of the fire, with its own copy of the numbers. Each piece remembers where it began,
// so that it can be followed as it drops.
data ModelPiece { fuel: Fuel, began: (Int, Int), x: Int, y: Int, warmth: Int = 0, flame: Int = 0 }

// The heat to catch, the heat given, and the turns alight.
table model_numbers(fuel: Fuel) -> (Int, Int, Int) {
  :straw => (2, 4, 2)
  :husks => (6, 2, 6)
  :log   => (20, 3, 6)
}

fn model_turn(pieces: [ModelPiece]) -> List<ModelPiece> {
  pieces.filter(piece => piece.flame != 1).map(piece => {
    y = piece.y
      - pieces.count(other => other.x == piece.x and other.y < piece.y and other.flame == 1)
    if piece.flame > 0 { return ModelPiece { ..piece, y, flame: piece.flame - 1 } }

    given = pieces
      .filter(
        other => other.flame > 0 and (other.x - piece.x).abs() + (other.y - piece.y).abs() == 1
      )
      .sum(other => model_numbers(other.fuel).1)
    warmth = if given == 0 { 0 } else { piece.warmth + given }
    (needed, _, turns) = model_numbers(piece.fuel)
    ModelPiece { ..piece, y, warmth, flame: if warmth >= needed { turns } else { 0 } }
  })
}

type Die = Int where 0 <= it < 6

// A piece is alight at the start if its die shows 0.
test "a fire burns as the model does, and each piece catches when it said" (
  laid: List<(Column, Fuel, Die)>,
) {
  var first = Stack.empty(), model = List<ModelPiece>()
  for (x, fuel, die) in laid {
    if not first.has_room(x) { continue }
    y = first.piles[x].size
    first.push(x, if die == 0 { :burning(fuel, fuel.burn_turns) } else { :unlit(fuel, 0) })
    flame = if die == 0 { model_numbers(fuel).2 } else { 0 }
    model.push(ModelPiece { fuel, began: (x, y), x, y, flame })
  }

  unlit = model.filter(piece => piece.flame == 0)
  var stack = first, caught = Map<(Int, Int), Int>(), turn = 0
  while not stack.is_out() {
    (stack, model, turn) = (stack.after_turn(), model_turn(model), turn + 1)
    expect stack.piles.sum(pile => pile.size) == model.size
    expect stack.heat()
      == model.sum(piece => if piece.flame > 0 { model_numbers(piece.fuel).1 } else { 0 })
    for piece in model {
      if piece.flame == 0 {
        expect stack.piles[piece.x][piece.y] == :unlit(piece.fuel, u8(piece.warmth))
      } else {
        expect stack.piles[piece.x][piece.y] == :burning(piece.fuel, u8(piece.flame))
        _ = caught.get_or_insert(piece.began, turn)
      }
    }
  }

  for piece in unlit {
    expect first.turns_until_catch(piece.x, piece.y) == caught.get(piece.began)
  }
}

// To the model, an ember is like husks that are alight, since both give 2 heat.
fn model_of(piece: Piece, x: Int, y: Int) -> ModelPiece {
  began = (x, y)
  match piece {
    :unlit(fuel, warmth) => ModelPiece { fuel, began, x, y, warmth }
    :burning(fuel, flame) => ModelPiece { fuel, began, x, y, flame }
    :ember(flame) => ModelPiece { fuel: :husks, began, x, y, flame }
  }
}

test "a piece catches when it said among embers, warm fuel and half-burned fuel too" (
  laid: List<(Column, Piece)>,
) {
  var stack = Stack.empty(), model = List<ModelPiece>()
  for (x, piece) in laid {
    if not stack.has_room(x) { continue }
    model.push(model_of(piece, x, stack.piles[x].size))
    stack.push(x, piece)
  }

  unlit = model.filter(piece => piece.flame == 0)
  var caught = Map<(Int, Int), Int>(), turn = 0
  while model.any(piece => piece.flame > 0) {
    (model, turn) = (model_turn(model), turn + 1)
    for piece in model {
      if piece.flame > 0 { _ = caught.get_or_insert(piece.began, turn) }
    }
  }

  for piece in unlit {
    expect stack.turns_until_catch(piece.x, piece.y) == caught.get(piece.began)
  }
}
