// Draws the yard at home.
import extra/tui { Frame }
import ./app { App }
import ./clock
import ./hearth { Hearth, Pot }
import ./night { Night }
import ./paint { Ink, panel_left, put, put_centered }
import ./stack { Column, Fuel, Stack }

const ground_row = 15
const pile_spacing = 7

table unlit_look(fuel: Fuel) -> (Str, Ink) {
  :straw => ("//////", :straw)
  :husks => ("::::::", :husks)
  :log   => ("(====)", :log)
}

const flames: [Str; 3] = ["(^)^^(", ")^(^)^", "^)^(^)"]

const pot_picture: [Str; 5] = [
  `          ___________.-^-.___________          `,
  `    o====(___________________________)====o    `,
  `         |                           |         `,
  `         |                           |         `,
  `          \_________________________/          `,
]

table steam(pot: Pot) -> (Str, Str) {
  :too_cool     => ("", "")
  :simmering    => ("(     )     (     )", ")     (     )     (")
  :boiling_over => ("o (O) ° o (O) o ° (O) o ° o", "° o (O) ° o (O) o ° (O) o °")
  :scorching    => ("%  #  %  #  %  #  %", "#  %  #  %  #  %  #")
}

// The pot is cut away to show the cakes. The water is two rows deep when it's full.
fn draw_pot(edit frame: Frame, now: Hearth, beat: Size) {
  (even, odd) = steam(now.pot())
  steam_ink = if now.pot() is :simmering { Ink.plain } else { Ink.danger }
  put_centered(edit frame, 25, 3, if beat % 2 == 0 { even } else { odd }, steam_ink)
  for row, line in pot_picture { put(edit frame, 2, 4 + row, line, :faint) }

  if now.water > hearth.full_pot / 2 { put(edit frame, 12, 6, "~".repeat(27), :cold) }
  if now.water > 0 { put(edit frame, 12, 7, "~".repeat(27), :cold) }
  for cake in 0..5 { put(edit frame, 14 + 5 * cake, 7, "[#]", :good) }
}

fn left_of(column: Int) -> Int { 1 + column * pile_spacing }

// A piece takes two rows: a picture, and when it catches or how long it has left.
fn draw_piece(edit frame: Frame, fire: Stack, column: Column, level: Size, beat: Size) {
  left = left_of(column)
  top = ground_row - 2 * (level + 1)
  match fire.piles[column][level] {
    :unlit(fuel, _) => {
      (picture, ink) = unlit_look(fuel)
      put(edit frame, left, top, picture, ink)
      if fire.turns_until_catch(column, level) is some(turns) {
        put_centered(edit frame, left + 3, top + 1, "in {turns}", ink)
      } else {
        put_centered(edit frame, left + 3, top + 1, "never", :cold)
      }
    }
    :burning(fuel, turns_left) => {
      put(edit frame, left, top, flames[(beat + column + 2 * level) % flames.size], :flame)
      put(edit frame, left, top + 1, "{fuel.name.pad_end(5)}{turns_left}", :glow)
    }
    :ember(turns_left) => {
      put(edit frame, left, top, " .**. ", :flame)
      put(edit frame, left, top + 1, "ember{turns_left}", :glow)
    }
  }
}

fn draw_stack(edit frame: Frame, fire: Stack, beat: Size) {
  for column in 0..stack.width {
    put(edit frame, left_of(column), ground_row, "▔▔▔▔▔▔", :earth)
    for level in 0..fire.piles[column].size { draw_piece(edit frame, fire, column, level, beat) }
  }
}

// Returns what the forecast would be after laying this piece, or none if it can't be laid.
fn forecast_with(tonight: Night, fuel: Fuel, column: Column) -> Int? {
  var trial = copy tonight
  trial.act(:tend(:lay(fuel, column))) catch _ { return none }
  trial.hearth.forecast().turns
}

fn draw_woodpile(edit frame: Frame, tonight: Night, pile: Column) {
  put(edit frame, panel_left, 3, "Woodpile", :heading)
  put(edit frame, panel_left + 18, 3, "if laid here", :faint)
  forecast = tonight.hearth.forecast().turns
  for index, fuel in Fuel.all {
    row = 4 + 2 * index
    (picture, ink) = unlit_look(fuel)
    put(edit frame, panel_left, row, "{index + 1} ", :heading)
    paint.add(edit frame, "{picture} {fuel.name.pad_end(5)} ×{tonight.woodpile.count(fuel)}", ink)
    facts = "needs {fuel.heat_to_catch}, gives {fuel.heat} × {fuel.burn_turns} turns"
    put(edit frame, panel_left + 2, row + 1, facts, :faint)

    gain = (forecast_with(tonight, fuel, pile) else continue) - forecast
    (sign, gain_ink) = if gain > 0 {
      ("+", Ink.good)
    } else if gain < 0 {
      ("", Ink.danger)
    } else {
      ("+", Ink.faint)
    }

    put(edit frame, panel_left + 21, row, "{sign}{clock.turns(gain)}".pad_start(9), gain_ink)
  }
}

pub fn draw(edit frame: Frame, app: App, beat: Size) {
  var shown = app.night.hearth
  for _ in 0..app.turns_ahead { shown = shown.after_turn() }
  draw_pot(edit frame, shown, beat)
  draw_stack(edit frame, shown.stack, beat)
  draw_woodpile(edit frame, app.night, app.picked_pile)

  if app.turns_ahead > 0 {
    caption = "Left alone for {clock.turns(app.turns_ahead)}: heat {shown.stack.heat()}"
    put_centered(edit frame, 25, ground_row + 1, caption, :cold)
  } else {
    put(edit frame, left_of(app.picked_pile), ground_row, "▀▀▀▀▀▀", :heading)
    put(edit frame, left_of(app.picked_pile) + 2, ground_row + 1, "/\\", :heading)
  }
}
