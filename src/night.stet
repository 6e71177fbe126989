// One night's state, and the rules for all that the player can do in it. Every change goes through
// `Night.act`, and undoing only goes back to a night that it left behind.
part night_spec

import ./clock { Turn }
import ./hearth { Hearth, Pot }
import ./schedule { Call }
import ./scripts { Script, Step }
import ./stack { Column, Fuel, Piece, Stack }
import ./village { Direction, Place, Spot }
import ./woodpile { Woodpile }

// The cakes need nine of the night's ten hours.
pub const turns_to_cook = 108

// What she can only do at home.
pub type Chore =
  | lay(Fuel, Column)
  | take_back(Column)
  | shift(from: Column, to: Column)
  | top_up
  | fetch_ember(Column)

pub type Action = wait | tend(Chore) | walk(Direction) | join(Script)

pub table Refusal | message: Str {
  night_is_over   | "The night is over."
  not_at_home     | "You can't reach the fire from here."
  no_lane         | "No lane goes that way."
  not_called      | "Nobody needs you for that here, just now."
  none_left       | "There's none of that left in the woodpile."
  pile_is_full    | "There's no room for more there, under the pot."
  pile_is_empty   | "There's nothing there."
  alight          | "That's alight, so it can't go back on the woodpile."
  pot_is_full     | "The pot is full already."
  fire_is_lit     | "There's still a flame. Lay some straw against it."
}

// One turn that she spent on a step of an errand or a story.
pub data Visit { turn: Turn, place: Place, script: Script }

pub type Night {
  pub readonly calls: List<Call>,
  pub readonly visits: List<Visit> = [],
  pub readonly turn: Turn = 0,
  pub readonly spot: Spot = village.home,
  pub readonly hearth: Hearth,
  pub readonly woodpile: Woodpile,
  pub readonly cooked: Turn = 0,
  pub readonly scorched: Turn = 0,
}
  claim @cooked + @scorched <= @turn

pub fn Night.new(take calls: List<Call>) -> Night {
  Night {
    calls,
    hearth: Hearth { stack: Stack.first(), water: hearth.full_pot },
    woodpile: Woodpile.first(),
  }
}

pub fn Night.is_over(self) -> Bool { @turn == clock.dawn }

pub fn Night.is_at_home(self) -> Bool { @spot == village.home }

pub fn Night.simmers_until_dawn(self) -> Bool { @turn + @hearth.forecast().turns >= clock.dawn }

pub fn Night.steps_done(self, script: Script) -> Size {
  @visits.count(visit => visit.script == script)
}

pub fn Night.steps_left(self, script: Script) -> [Step] { script.steps()[@steps_done(script)..] }

// Returns none once the errand or the story is finished.
pub fn Night.next_step(self, script: Script) -> Step? { script.steps().get(@steps_done(script)) }

// Whether a call is neither finished nor closed.
pub fn Night.is_ahead(self, call: Call) -> Bool {
  @turn < call.closes and @next_step(call.script) is not none
}

pub fn Night.calls_ahead(self) -> List<Call> { @calls.filter(call => @is_ahead(call)) }

// Returns the place of the script's next step, if that step can be taken here and now.
pub fn Night.place_to_join(self, script: Script) -> Place? {
  (place, _) = try @next_step(script)
  is_open = @calls.any(call => call.script == script and call.is_open(@turn))
  if is_open and place.spot() == @spot { place } else { none }
}

// Each claim here is a rule of the game, in the terms that night_spec defines. The claims on the
// helpers below are only steps that the proofs about heat need.
pub fn Night.act(edit self, action: Action) {
  // The exception is a woodpile with 2^56 pieces of one fuel.
  claim never panics except [Woodpile.add]

  // She's refused all that the rules forbid, and nothing else. A refusal changes nothing.
  claim succeeds == is_allowed(old self, action)
  claim if fails { identical(self, old self) }

  // What an action does to each part of the night.
  claim @calls == old @calls
  claim if succeeds {
    @turn == old @turn + if takes_a_turn(action) { 1 } else { 0 }
  }

  claim if succeeds { spot_after(old @spot, action) == @spot }
  claim if succeeds { is_hearth_after(old @hearth, action, @hearth) }
  claim if succeeds { is_logged(old self, action, @visits) }

  // Every simmering turn counts toward the cakes, and every scorching turn toward burning them. No
  // other turn does.
  claim @cooked == old @cooked + turns_counted(old self, self, :simmering)
  claim @scorched == old @scorched + turns_counted(old self, self, :scorching)

  // In a turn, the woodpile only changes by the gift for the last step of an errand.
  claim if succeeds and takes_a_turn(action) {
    every fuel: Fuel {
      @woodpile.count(fuel) == (old @woodpile).count(fuel) + gift_for(old self, action, fuel)
    }
  }

  // Stacking neither loses fuel, makes it nor lights it, and leaves the rest of the night alone.
  claim if not takes_a_turn(action) { is_restacked(old self, self) }

  // The cakes never cook for nothing. Gifts and embers aside, nothing that she does adds heat to
  // the yard, and each turn of cooking costs at least 3.
  claim if action is not :join(_) | :tend(:fetch_ember(_)) {
    heat_in_yard(self) + 3 * (@cooked - old @cooked) <= heat_in_yard(old self)
  }

  if @is_over() { fail Refusal.night_is_over }
  match action {
    :wait => @pass_turn()
    :tend(chore) => @tend(chore)
    :walk(direction) => @walk(direction)
    :join(script) => @join(script)
  }
}

fn Night.join(edit self, script: Script) {
  require not @is_over()

  place = @place_to_join(script) else fail Refusal.not_called
  @visits.push(Visit { turn: @turn, place, script })
  if @next_step(script) is none and script.kind is :errand(fuel, count) {
    @woodpile.add(fuel, count)
  }

  @pass_turn()
}

fn Night.walk(edit self, direction: Direction) {
  require not @is_over()

  @spot = @spot.next(direction) else fail Refusal.no_lane
  @pass_turn()
}

fn Night.pass_turn(edit self) {
  require not @is_over()
  claim heat_in_yard(self) + 3 * (@cooked - old @cooked) <= heat_in_yard(old self)

  if @hearth.pot() is :simmering { @cooked += 1 }
  if @hearth.pot() is :scorching { @scorched += 1 }
  @hearth = @hearth.after_turn()
  @turn += 1
}

fn Night.tend(edit self, chore: Chore) {
  require not @is_over()

  if not @is_at_home() { fail Refusal.not_at_home }
  match chore {
    :lay(fuel, column) => @lay(fuel, column)
    :take_back(column) => @take_back(column)
    :shift(from, to) => @shift(from, to)
    :top_up => @top_up()
    :fetch_ember(column) => @fetch_ember(column)
  }
}

fn Night.lay(edit self, fuel: Fuel, column: Column) {
  claim heat_in_yard(self) == heat_in_yard(old self)

  if @woodpile.count(fuel) == 0 { fail Refusal.none_left }
  if not @hearth.stack.has_room(column) { fail Refusal.pile_is_full }
  @woodpile.remove_one(fuel)
  @hearth.stack.push(column, :unlit(fuel, 0))
}

fn Night.take_back(edit self, column: Column) {
  claim heat_in_yard(self) == heat_in_yard(old self)

  piece = @hearth.stack.top(column) else fail Refusal.pile_is_empty
  :unlit(fuel, _) = piece else fail Refusal.alight
  _ = @hearth.stack.pop(column)
  @woodpile.add(fuel, 1)
}

// The tongs move a piece as it is, alight or not.
fn Night.shift(edit self, from: Column, to: Column) {
  claim heat_in_yard(self) == heat_in_yard(old self)

  if @hearth.stack.top(from) is none { fail Refusal.pile_is_empty }
  if to != from and not @hearth.stack.has_room(to) { fail Refusal.pile_is_full }
  piece = @hearth.stack.pop(from)
  @hearth.stack.push(to, piece)
}

fn Night.top_up(edit self) {
  require not @is_over()

  if @hearth.water == hearth.full_pot { fail Refusal.pot_is_full }
  @pass_turn()
  @hearth.water = hearth.full_pot
}

// Embers are only for a dead fire. Otherwise she could cook on them all night with no fuel.
fn Night.fetch_ember(edit self, column: Column) {
  require not @is_over()

  if not @hearth.stack.is_out() { fail Refusal.fire_is_lit }
  if not @hearth.stack.has_room(column) { fail Refusal.pile_is_full }
  @pass_turn()
  @hearth.stack.push(column, :ember(stack.ember_turns))
}
