// Draws the yard at home.
import extra/tui { Frame }
import ./paint { Ink, put, put_centered }
import ./stack { Fuel, Piece, Stack }

const ground_row = 15
const pile_spacing = 7

table unlit_look(fuel: Fuel) -> (Str, Ink) {
  :straw => ("//////", :straw)
  :husks => ("::::::", :husks)
  :log   => ("(====)", :log)
}

const flames: [Str; 3] = ["(^)^^(", ")^(^)^", "^)^(^)"]

fn left_of(column: Int) -> Int { 1 + column * pile_spacing }

// A piece takes two rows: a picture, and its name or how long it has left.
fn draw_piece(edit frame: Frame, left: Int, top: Int, piece: Piece, flicker: Size) {
  match piece {
    :unlit(fuel, _) => {
      (picture, ink) = unlit_look(fuel)
      put(edit frame, left, top, picture, ink)
      put_centered(edit frame, left + 3, top + 1, fuel.name, ink)
    }
    :burning(fuel, turns_left) => {
      put(edit frame, left, top, flames[flicker % flames.size], :flame)
      put_centered(edit frame, left + 3, top + 1, "{fuel.name}{turns_left}", :glow)
    }
  }
}

pub fn draw_stack(edit frame: Frame, stack: Stack, beat: Size) {
  for column, pile in stack.piles {
    put(edit frame, left_of(column), ground_row, "▔▔▔▔▔▔", :earth)
    for level, piece in pile {
      top = ground_row - 2 * (level + 1)
      draw_piece(edit frame, left_of(column), top, piece, beat + column + 2 * level)
    }
  }
}
