// The terms that the claims about a night use. They give its rules again, with their own copies of
// the numbers, so that a slip in the code shows up.
part of night

// Stacking takes no time, so that she can try one arrangement after another.
spec fn takes_a_turn(action: Action) -> Bool {
  action is not :tend(:lay(_, _) | :take_back(_) | :shift(_, _))
}

spec fn is_possible(night: Night, chore: Chore) -> Bool {
  piles = night.hearth.stack.piles
  match chore {
    :lay(fuel, column) => night.woodpile.count(fuel) > 0 and piles[column].size < 3
    :take_back(column) => piles[column].last() is some(:unlit(_, _))
    :shift(from, to) => {
      left_there = piles[to].size - if from == to { 1 } else { 0 }
      piles[from].size > 0 and left_there < 3
    }
    :top_up => night.hearth.water < 32
    :fetch_ember(column) => night.hearth.stack.is_out() and piles[column].size < 3
  }
}

spec fn is_allowed(night: Night, action: Action) -> Bool {
  if night.turn >= 120 { return false }
  match action {
    :wait => true
    :tend(chore) => night.spot == village.home and is_possible(night, chore)
    :walk(direction) => night.spot.next(direction) is not none
    :join(script) => script.steps().get(night.steps_done(script)) is some((place, _))
      and place.spot() == night.spot
      and night.calls.any(call => call.script == script and call.opens <= night.turn < call.closes)
  }
}

// She only moves by walking one stretch of lane.
spec fn spot_after(spot: Spot, action: Action) -> Spot? {
  if action is :walk(direction) { spot.next(direction) } else { spot }
}

spec fn is_hearth_after(before: Hearth, action: Action, after: Hearth) -> Bool {
  match action {
    // Unless she tends it, the hearth does just what the forecast supposed.
    :wait | :walk(_) | :join(_) => after == before.after_turn()

    // The fire burns on through a chore that takes a turn, and the chore takes effect as that ends.
    :tend(:top_up) => after.stack == before.stack.after_turn() and after.water == 32
    :tend(:fetch_ember(column)) => {
      burned = before.after_turn()
      stack.is_put_on(burned.stack, column, :ember(3), after.stack) and after.water == burned.water
    }

    // A piece is laid cold, only an unlit one is taken back, and the tongs change neither a piece's
    // warmth nor its turns left. No other piece is touched.
    :tend(:lay(fuel, column)) => stack.is_put_on(before.stack, column, :unlit(fuel, 0), after.stack)
    :tend(:take_back(column)) => before.stack.piles[column].last() is some(piece)
      and piece is :unlit(_, _)
      and stack.is_put_on(after.stack, column, piece, before.stack)
    :tend(:shift(from, to)) => stack.is_moved(before.stack, from, to, after.stack)
  }
}

// The log gains what she has just done, with its true time and place, and never anything else.
spec fn is_logged(before: Night, action: Action, visits: [Visit]) -> Bool {
  :join(script) = action else return visits == before.visits
  visits.last() is some(visit)
    and visits == before.visits + [visit]
    and (visit.script, visit.turn, visit.place.spot()) == (script, before.turn, before.spot)
    and any call in before.calls {
      call.script == script and call.opens <= visit.turn < call.closes
    }
}

// This is 1 if a turn has passed with the pot like this, and otherwise 0.
spec fn turns_counted(before: Night, after: Night, pot: Pot) -> Int {
  if after.turn > before.turn and before.hearth.pot() == pot { 1 } else { 0 }
}

// How much of one fuel she's given for this action.
spec fn gift_for(night: Night, action: Action, fuel: Fuel) -> Int {
  :join(script) = action else return 0
  :errand(gift, count) = script.kind else return 0
  if gift == fuel and night.steps_done(script) == script.steps().size - 1 { count } else { 0 }
}

// All the unlit pieces of one fuel, whether they're stacked or on the woodpile.
spec fn fuel_in_yard(night: Night, fuel: Fuel) -> Int {
  night.woodpile.count(fuel) + stack.unlit_count(night.hearth.stack, fuel)
}

// All the heat that's still to be had, from what's alight, what's stacked and the woodpile.
spec fn heat_in_yard(night: Night) -> Int {
  stack.heat_left(night.hearth.stack)
    + night.woodpile.count(:straw) * stack.heat_left_in(:unlit(:straw, 0))
    + night.woodpile.count(:husks) * stack.heat_left_in(:unlit(:husks, 0))
    + night.woodpile.count(:log) * stack.heat_left_in(:unlit(:log, 0))
}

// Whether two nights differ only in how the same fuel is laid out in the yard.
pub spec fn is_restacked(before: Night, after: Night) -> Bool {
  (after.turn, after.spot, after.cooked, after.scorched)
      == (before.turn, before.spot, before.cooked, before.scorched)
    and after.calls == before.calls
    and after.visits == before.visits
    and after.hearth.water == before.hearth.water
    and heat_in_yard(after) == heat_in_yard(before)
    and every fuel: Fuel { fuel_in_yard(after, fuel) == fuel_in_yard(before, fuel) }
}
