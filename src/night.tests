import ./sketch { sketch_of, stack_of }
import ./walk_helpers { walk_to }

fn night_with(sketch: Str, water: hearth.Water = hearth.full_pot) -> Night {
  Night { ..Night.new([]), hearth: Hearth { stack: stack_of(sketch), water } }
}

fn Night.wait(edit self, turns: Int) {
  for _ in 0..turns { @act(:wait) }
}

test "a night begins at home, with Grandmother's fire, a full pot and nothing done" {
  night = Night.new([])
  expect night.hearth == Hearth { stack: stack_of("LH lh"), water: 32 }
  expect Fuel.all.map(fuel => night.woodpile.count(fuel)) == [14, 22, 12]
  expect (night.turn, night.cooked, night.scorched) == (0, 0, 0)
  expect night.is_at_home() and night.visits.is_empty()
}

test "only simmering turns cook the cakes" {
  var cooling = night_with("L"), boiling = night_with("SS L"), drying = night_with("L", 2)
  cooling.wait(10)
  boiling.wait(10)
  drying.wait(10)
  expect (cooling.cooked, cooling.scorched) == (6, 0)
  expect (boiling.cooked, boiling.scorched) == (4, 0)
  expect (drying.cooked, drying.scorched) == (2, 4)
}

test "fuel goes from the woodpile to the stack and back, in no time" {
  var night = night_with("L")
  night.act(:tend(:lay(:log, 1)))
  night.act(:tend(:lay(:husks, 1)))
  expect sketch_of(night.hearth.stack) == "L lh"
  expect night.woodpile.count(:log) == Woodpile.first().count(:log) - 1
  night.act(:tend(:take_back(1)))
  night.act(:tend(:take_back(1)))
  expect night == night_with("L")
}

test "the tongs move a piece that's alight" {
  var night = night_with("hL s")
  night.act(:tend(:shift(0, 1)))
  expect sketch_of(night.hearth.stack) == "h sL" and night.turn == 0
}

test "the tongs leave a piece its turns and its warmth" {
  var night = night_with("L l")
  night.wait(4)
  night.act(:tend(:shift(0, 3)))
  night.act(:tend(:shift(1, 5)))
  expect night.hearth.stack.top(3) == :burning(:log, 2)
  expect night.hearth.stack.top(5) == :unlit(:log, 12)
}

test "the tongs can put a piece back where it was, even on a full pile" {
  sketch = each("L", "hL", "shL")
  var night = night_with(sketch, 9)
  night.act(:tend(:shift(0, 0)))
  expect night == night_with(sketch, 9)
}

test "one log cooks for six turns, however it's carried about" {
  var night = night_with("L")
  for column in 0..6 {
    night.act(:tend(:shift(column, column + 1)))
    night.wait(1)
  }

  night.wait(10)
  expect night.cooked == 6
}

test "a piece is laid cold, even if it was warm when it was taken back" {
  var night = night_with("L l")
  night.wait(4)
  night.act(:tend(:take_back(1)))
  night.act(:tend(:lay(:log, 1)))
  expect night.hearth.stack.top(1) == :unlit(:log, 0)
}

test "chores that make no sense are refused" {
  var night = night_with("L lll")
  expect night.act(:tend(:lay(:straw, 1))) fails :pile_is_full
  expect night.act(:tend(:shift(0, 1))) fails :pile_is_full
  expect night.act(:tend(:shift(2, 3))) fails :pile_is_empty
  expect night.act(:tend(:take_back(2))) fails :pile_is_empty
  expect night.act(:tend(:take_back(0))) fails :alight
  expect night.act(:tend(:top_up)) fails :pot_is_full
  expect night.act(:tend(:fetch_ember(2))) fails :fire_is_lit
}

test "an ember needs room, and a fire with only an ember in it is still lit" {
  var night = night_with("lll")
  expect night.act(:tend(:fetch_ember(0))) fails :pile_is_full
  night.act(:tend(:fetch_ember(3)))
  expect night.act(:tend(:fetch_ember(4))) fails :fire_is_lit
  expect night.act(:tend(:take_back(3))) fails :alight
}

test "the woodpile runs out" {
  var night = night_with("")
  for laid in 0..night.woodpile.count(:log) { night.act(:tend(:lay(:log, laid % 6))) }
  expect night.act(:tend(:lay(:log, 6))) fails :none_left
}

test "topping up takes a turn, and fills the pot" {
  var night = night_with("L", 5)
  night.act(:tend(:top_up))
  expect (night.turn, night.cooked, night.hearth.water) == (1, 1, hearth.full_pot)
}

test "the fire burns on while she tops up, and a dry pot scorches until the turn ends" {
  var night = night_with("L s", 0)
  night.act(:tend(:top_up))
  expect night.hearth.stack.top(0) == :burning(:log, 5)
  expect night.hearth.stack.top(1) == :burning(:straw, 2)
  expect (night.cooked, night.scorched, night.hearth.water) == (0, 1, 32)
}

test "warm fuel goes cold while she fetches an ember, which arrives with all of its turns" {
  var night = night_with("S l")
  night.wait(2)
  expect night.hearth.stack.top(1) == :unlit(:log, 8)
  night.act(:tend(:fetch_ember(1)))
  expect night.hearth.stack.piles[1] == [:unlit(:log, 0), :ember(3)]
  expect (night.turn, night.hearth.water) == (3, 30)
}

test "an ember relights straw in a turn and husks in three, but can't simmer the pot" {
  var night = night_with("s - h")
  night.act(:tend(:fetch_ember(1)))
  expect sketch_of(night.hearth.stack) == "s E h" and night.hearth.pot() == :too_cool
  night.wait(1)
  expect sketch_of(night.hearth.stack) == "S E h"
  night.wait(2)
  expect sketch_of(night.hearth.stack) == "- - H"
}

test "nothing can be done after dawn" (action: Action) {
  var night = Night.new([])
  night.wait(clock.dawn)
  expect night.act(action) fails :night_is_over
}

test "the fire burns on while she walks, and can't be tended until she's back" {
  var night = night_with("L", 9)
  expect night.act(:walk(:west)) fails :no_lane
  night.act(:walk(:north))
  expect night.act(
    :tend(each(Chore.top_up, Chore.lay(:log, 1), Chore.shift(0, 1)))
  ) fails :not_at_home
  night.act(:walk(:south))
  expect night.turn == 2 and night.hearth.forecast().turns == 4
  night.act(:tend(:top_up))
}

test "an errand's steps are taken in order, each at its place, and the gift comes once at the end" {
  var night = Night.new([Call { script: :calf, opens: 0, closes: 50 }])
  straw = night.woodpile.count(:straw)
  walk_to(edit night, :widow)
  expect night.act(:join(:calf)) fails :not_called
  for place in [Place.buffalo, Place.widow, Place.buffalo] {
    expect night.woodpile.count(:straw) == straw
    walk_to(edit night, place)
    night.act(:join(:calf))
    expect night.act(:join(:calf)) fails :not_called
  }

  expect night.woodpile.count(:straw) == straw + 9
  expect night.visits.map(visit => (visit.turn, visit.place))
    == [(7, :buffalo), (12, :widow), (17, :buffalo)]
}

test "a call can only be joined while it's open" {
  var night = Night.new([Call { script: :leaves, opens: 3, closes: 5 }])
  walk_to(edit night, :well)
  expect night.act(:join(:leaves)) fails :not_called
  night.wait(1)
  night.act(:join(:leaves))
  night.act(:join(:leaves))
  expect night.act(:join(:leaves)) fails :not_called
  expect night.woodpile == Woodpile.first()
}

test "she can leave a story, and come back for the rest" {
  var night = Night.new([Call { script: :prince, opens: 0, closes: 50 }])
  for _ in 0..5 {
    walk_to(edit night, :widow)
    night.act(:join(:prince))
    walk_to(edit night, :home)
  }

  expect night.next_step(:prince) is none
}
