// Draws the yard at home.
import extra/tui { Frame }
import ./hearth { Hearth, Pot }
import ./paint { Ink, put, put_centered }
import ./stack { Fuel, Piece, Stack }

const ground_row = 15
const pile_spacing = 7

table unlit_look(fuel: Fuel) -> (Str, Ink) {
  :straw => ("//////", :straw)
  :husks => ("::::::", :husks)
  :log   => ("(====)", :log)
}

const flames: [Str; 3] = ["(^)^^(", ")^(^)^", "^)^(^)"]

const pot_picture: [Str; 5] = [
  `          ___________.-^-.___________          `,
  `    o====(___________________________)====o    `,
  `         |                           |         `,
  `         |                           |         `,
  `          \_________________________/          `,
]

table steam(pot: Pot) -> (Str, Str) {
  :too_cool     => ("", "")
  :simmering    => ("(     )     (     )", ")     (     )     (")
  :boiling_over => ("o (O) ° o (O) o ° (O) o ° o", "° o (O) ° o (O) o ° (O) o °")
  :scorching    => ("%  #  %  #  %  #  %", "#  %  #  %  #  %  #")
}

// The pot is cut away to show the cakes. The water is two rows deep when it's full.
pub fn draw_pot(edit frame: Frame, now: Hearth, beat: Size) {
  (even, odd) = steam(now.pot())
  steam_ink = if now.pot() is :simmering { Ink.plain } else { Ink.danger }
  put_centered(edit frame, 25, 3, if beat % 2 == 0 { even } else { odd }, steam_ink)
  for row, line in pot_picture { put(edit frame, 2, 4 + row, line, :faint) }

  if now.water > hearth.full_pot / 2 { put(edit frame, 12, 6, "~".repeat(27), :cold) }
  if now.water > 0 { put(edit frame, 12, 7, "~".repeat(27), :cold) }
  for cake in 0..5 { put(edit frame, 14 + 5 * cake, 7, "[#]", :good) }
}

fn left_of(column: Int) -> Int { 1 + column * pile_spacing }

// A piece takes two rows: a picture, and its name or how long it has left.
fn draw_piece(edit frame: Frame, left: Int, top: Int, piece: Piece, flicker: Size) {
  match piece {
    :unlit(fuel, _) => {
      (picture, ink) = unlit_look(fuel)
      put(edit frame, left, top, picture, ink)
      put_centered(edit frame, left + 3, top + 1, fuel.name, ink)
    }
    :burning(fuel, turns_left) => {
      put(edit frame, left, top, flames[flicker % flames.size], :flame)
      put_centered(edit frame, left + 3, top + 1, "{fuel.name}{turns_left}", :glow)
    }
    :ember(turns_left) => {
      put(edit frame, left, top, " .**. ", :flame)
      put(edit frame, left, top + 1, "ember{turns_left}", :glow)
    }
  }
}

pub fn draw_stack(edit frame: Frame, stack: Stack, beat: Size) {
  for column, pile in stack.piles {
    put(edit frame, left_of(column), ground_row, "▔▔▔▔▔▔", :earth)
    for level, piece in pile {
      top = ground_row - 2 * (level + 1)
      draw_piece(edit frame, left_of(column), top, piece, beat + column + 2 * level)
    }
  }
}
