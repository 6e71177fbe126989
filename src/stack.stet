// The stack of fuel under the pot, and how fire spreads through it.

pub const width = 7
pub const height = 3

pub type Column = Int where 0 <= it < width
pub type Heat = Int where 0 <= it <= 4

// A piece with no turns left isn't there any more.
pub type TurnsLeft = u8 where it >= 1

// A log gives 18 heat in all and needs 20, so one log can't light the next without help.
pub table Fuel | heat_to_catch: u8 | heat: Heat | burn_turns: TurnsLeft {
  straw        | 2                 | 4          | 2
  husks        | 6                 | 2          | 6
  log          | 20                | 3          | 6
}

pub fn Fuel.amount(self, count: Int) -> Text {
  if self is :log { count.with_noun("log", "logs") } else { "{count} {@name}" }
}

pub type Piece =
  | unlit(fuel: Fuel, warmth: u8)
  | burning(fuel: Fuel, turns_left: TurnsLeft)
  | ember(turns_left: TurnsLeft)

// An ember from the kitchen stove has just enough heat in it to light husks.
pub const ember_turns = 3
const ember_heat = 2

// All the heat that a piece has yet to give, if it's burned to the end. The numbers are copied from
// README.md, so that a slip in the table above shows up.
pub spec fn heat_left_in(piece: Piece) -> Int {
  match piece {
    :unlit(:straw, _) => 4 * 2
    :unlit(:husks, _) => 2 * 6
    :unlit(:log, _) => 3 * 6
    :burning(:straw, turns_left) => 4 * turns_left
    :burning(:husks, turns_left) => 2 * turns_left
    :burning(:log, turns_left) => 3 * turns_left
    :ember(turns_left) => 2 * turns_left
  }
}

// The heat that it takes to light a piece. These numbers are from README.md too.
spec fn heat_needed_by(fuel: Fuel) -> Int {
  match fuel {
    :straw => 2
    :husks => 6
    :log => 20
  }
}

// Returns the heat that this piece gives in a turn, both to the pot and to each of its neighbors.
pub fn Piece.heat(self) -> Heat {
  claim (result == 0) == (self is :unlit(_, _))

  match self {
    :unlit(_, _) => 0
    :burning(fuel, _) => fuel.heat
    :ember(_) => ember_heat
  }
}

// Returns this piece a turn later, or none if it has burned away.
fn Piece.after_turn(self, given: u8) -> Piece? {
  // Warmth is all the heat that a piece has been given since it was last left cold.
  claim if self is :unlit(fuel, warmth) {
    if given == 0 {
      result == :unlit(fuel, 0)
    } else if warmth + given < fuel.heat_to_catch {
      result is some(:unlit(same, warmer)) and same == fuel and warmer == warmth + given
    } else {
      result == :burning(fuel, fuel.burn_turns)
    }
  }

  match self {
    :unlit(fuel, _) if given == 0 => :unlit(fuel, 0)
    :unlit(fuel, warmth) if Int(warmth) + given < fuel.heat_to_catch => :unlit(fuel, warmth + given)
    :unlit(fuel, _) => :burning(fuel, fuel.burn_turns)
    :burning(fuel, turns_left) => if turns_left > 1 { :burning(fuel, turns_left - 1) } else { none }
    :ember(turns_left) => if turns_left > 1 { :ember(turns_left - 1) } else { none }
  }
}

// One column's pieces, from the ground up.
pub type Pile = List<Piece> where it.size <= height

pub data Stack { piles: [Pile; width] }

pub fn Stack.empty() -> Stack { Stack { piles: [[], [], [], [], [], [], []] } }

// The fire that Grandmother leaves. It shows a pattern that a new player can carry on.
pub fn Stack.first() -> Stack {
  var stack = Stack.empty()
  stack.piles[0] = [:burning(:log, Fuel.log.burn_turns), :burning(:husks, Fuel.husks.burn_turns)]
  stack.piles[1] = [:unlit(:log, 0), :unlit(:husks, 0)]
  stack
}

pub fn Stack.has_room(self, column: Column) -> Bool { @piles[column].size < height }

pub fn Stack.top(self, column: Column) -> Piece? { @piles[column].last() }

spec fn is_unlit(piece: Piece, fuel: Fuel) -> Bool { piece is :unlit(kind, _) and kind == fuel }

pub spec fn unlit_count(stack: Stack, fuel: Fuel) -> Int {
  stack.piles.sum(pile => pile.count(piece => is_unlit(piece, fuel)))
}

spec fn heat_left_in_pile(pile: [Piece]) -> Int { pile.sum(piece => heat_left_in(piece)) }

spec fn heat_of_pile(pile: [Piece]) -> Int { pile.sum(piece => Int(piece.heat())) }

pub spec fn heat_left(stack: Stack) -> Int { stack.piles.sum(pile => heat_left_in_pile(pile)) }

// Whether `after` is `before` with this piece on top of one pile, and nothing else changed.
pub spec fn is_put_on(before: Stack, column: Column, piece: Piece, after: Stack) -> Bool {
  after.piles[column] == before.piles[column] + [piece]
    and every other in 0..width { other == column or after.piles[other] == before.piles[other] }
}

// Whether `after` is `before` with one pile's top piece moved, just as it was, onto another.
pub spec fn is_moved(before: Stack, from: Column, to: Column, after: Stack) -> Bool {
  piece = before.piles[from].last() else return false
  if from == to { return after == before }
  before.piles[from] == after.piles[from] + [piece]
    and after.piles[to] == before.piles[to] + [piece]
    and every other in 0..width {
      other == from or other == to or after.piles[other] == before.piles[other]
    }
}

pub fn Stack.push(edit self, column: Column, piece: Piece) {
  require @has_room(column)
  claim is_put_on(old self, column, piece, self)
  claim heat_left(self) == heat_left(old self) + heat_left_in(piece)
  claim every fuel: Fuel {
    unlit_count(self, fuel)
      == unlit_count(old self, fuel) + if is_unlit(piece, fuel) { 1 } else { 0 }
  }

  @piles[column].push(piece)
}

pub fn Stack.pop(edit self, column: Column) -> Piece {
  require not @piles[column].is_empty()
  claim is_put_on(self, column, result, old self)
  claim heat_left(self) == heat_left(old self) - heat_left_in(result)
  claim every fuel: Fuel {
    unlit_count(self, fuel)
      == unlit_count(old self, fuel) - if is_unlit(result, fuel) { 1 } else { 0 }
  }

  @piles[column].pop() else panic("the pile isn't empty")
}

// Returns the heat that the whole fire gives the pot in a turn.
pub fn Stack.heat(self) -> Int { @piles.sum(pile => pile.sum(piece => Int(piece.heat()))) }

pub fn Stack.is_out(self) -> Bool {
  claim result == (@heat() == 0)

  @piles.all(pile => pile.all(piece => piece is :unlit(_, _)))
}

fn Stack.heat_from(self, column: Int, level: Int) -> Heat {
  if @piles.get(column) is some(pile) and pile.get(level) is some(piece) { piece.heat() } else { 0 }
}

// The heat of all the pieces that are one step from a place, across or up and down.
spec fn heat_from_neighbors(stack: Stack, column: Int, level: Int) -> Int {
  range_list(0, width).sum(x => range_list(0, height).sum(y => {
    is_neighbor = (x - column).abs() + (y - level).abs() == 1
    if is_neighbor and y < stack.piles[x].size { stack.piles[x][y].heat() } else { 0 }
  }))
}

// Returns the heat that a place gets from the pieces beside, above and below it.
fn Stack.heat_given_to(self, column: Column, level: Size) -> u8 {
  claim result == heat_from_neighbors(self, column, level) by { cases column }

  beside = @heat_from(column - 1, level) + @heat_from(column + 1, level)
  u8(beside + @heat_from(column, level - 1) + @heat_from(column, level + 1))
}

fn Stack.piece_after_turn(self, column: Column, level: Size) -> Piece? {
  require level < @piles[column].size

  // A piece catches exactly when its neighbors have given it enough heat.
  claim if @piles[column][level] is :unlit(fuel, warmth) {
    given = heat_from_neighbors(self, column, level)
    result is not none
      and (result is some(:burning(_, _))) == (given > 0 and warmth + given >= heat_needed_by(fuel))
  }

  // Until then it gathers just what they give it, and it catches with all of its turns ahead of it.
  claim if @piles[column][level] is :unlit(fuel, warmth) {
    given = heat_from_neighbors(self, column, level)
    if result is some(:unlit(same, warmer)) {
      same == fuel and warmer == if given == 0 { 0 } else { warmth + given }
    } else {
      result == :burning(fuel, fuel.burn_turns)
    }
  }

  // Whatever its neighbors do, a piece that's alight has one turn less, and is gone after its last.
  claim match @piles[column][level] {
    :unlit(_, _) => true
    :burning(_, 1) | :ember(1) => result is none
    :burning(fuel, turns_left) => result == :burning(fuel, turns_left - 1)
    :ember(turns_left) => result == :ember(turns_left - 1)
  }

  @piles[column][level].after_turn(@heat_given_to(column, level))
}

// What a turn leaves of the lowest `count` pieces in a column.
spec fn survivors(stack: Stack, column: Column, count: Int) -> [Piece] {
  if not 0 < count <= stack.piles[column].size { return [] }
  below = survivors(stack, column, count - 1)
  if stack.piece_after_turn(column, count - 1) is some(piece) { below + [piece] } else { below }
}

// Whatever rested on a piece that has burned away drops down.
fn Stack.pile_after_turn(self, column: Column) -> Pile {
  claim result == survivors(self, column, @piles[column].size)
  claim if @is_out() { result.all(piece => piece is :unlit(_, _)) }
  claim heat_left_in_pile(result)
    == heat_left_in_pile(@piles[column]) - heat_of_pile(@piles[column])

  var pile = List<Piece>()
  for level in 0..@piles[column].size {
    invariant heat_left_in_pile(pile)
      == heat_left_in_pile(@piles[column][..level]) - heat_of_pile(@piles[column][..level])

    if @piece_after_turn(column, level) is some(piece) { pile.push(piece) }
  }

  pile
}

// Every piece is heated by the stack as it stood when the turn began.
pub fn Stack.after_turn(self) -> Stack {
  claim every column in 0..width {
    result.piles[column] == survivors(self, column, @piles[column].size)
  }

  // Fire never starts by itself.
  claim if @is_out() { result.is_out() }

  // No fuel burns forever: all the heat that the pot gets is gone from the stack, and no more.
  claim heat_left(result) == heat_left(self) - @heat()

  var next = Stack.empty()
  for column in 0..width {
    invariant every done in 0..column {
      heat_left_in_pile(next.piles[done])
        == heat_left_in_pile(@piles[done]) - heat_of_pile(@piles[done])
    }

    next.piles[column] = @pile_after_turn(column)
  }

  next
}

// Returns how many turns pass before an unlit piece is alight, or none if the fire dies first.
pub fn Stack.turns_until_catch(self, column: Column, level: Size) -> Int? {
  require level < @piles[column].size and @piles[column][level] is :unlit(_, _)

  var future = self, place = level, turns = 0
  while not future.is_out() {
    turns += 1
    if future.piece_after_turn(column, place) is some(:burning(_, _)) { return turns }

    // Follow the piece as it drops.
    var burned_below = 0
    for below in 0..place {
      if future.piece_after_turn(column, below) is none { burned_below += 1 }
    }

    place -= burned_below
    future = future.after_turn()
  }

  none
}
