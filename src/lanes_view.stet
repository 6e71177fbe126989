// Draws the map of the village, and what she can do where she stands.
import extra/tui { Frame }
import ./app { App }
import ./calls_view
import ./night { Night }
import ./paint { Ink, put, put_centered }
import ./village { Direction, Place, Spot }

// What lies between the lanes: its column, its row, and how it looks.
const scenery: List<(Int, Int, Str, Ink)> = [
  (1, 9, " ~~~~", :water),
  (0, 10, "~~~~~~", :water),
  (1, 11, "~~~~", :water),
  (13, 5, "\\|/", :leaf),
  (13, 6, "\\|/", :leaf),
  (34, 5, "\\|/", :leaf),
  (41, 5, "* * *", :blossom),
  (42, 6, "* *", :blossom),
  (35, 8, "\" \" \" \" \"", :leaf),
  (34, 9, "\" \" \" \"", :leaf),
  (21, 8, "\" \" \" \" \"", :leaf),
  (14, 11, "\\|/ \\|/", :leaf),
  (29, 11, "\\|/ \\|/", :leaf),
  (9, 15, "\" \" \"", :leaf),
  (10, 16, "\" \"", :leaf),
  (23, 14, "\" \" \" \"", :leaf),
  (37, 15, "~~~~~", :water),
  (35, 16, "~~~~~~~", :water),
  (31, 17, "~~~~~~~~~~~~~~~~~~", :water),
]

table roof(place: Place) -> Str {
  :pagoda or :hall => "\\_^_/"
  :well            => "_,-,_"
  :ferry           => "_|\\__"
  else             => "/^^^\\"
}

// One for each set of lanes that can meet, where north counts 1, south 2, west 4 and east 8.
const corners = " ╵╷│╴╯╮┤╶╰╭├─┴┬┼"

fn position_of(spot: Spot) -> (Int, Int) { (3 + 7 * spot.x, 4 + 3 * spot.y) }

fn draw_lanes_from(edit frame: Frame, spot: Spot) {
  (column, row) = position_of(spot)
  lanes = Direction.all.sum(direction => if spot.next(direction) is none {
    0
  } else {
    1 << Int(direction)
  })

  if lanes > 0 {
    put(edit frame, column, row, "{corners.char_list()[lanes]}", :earth)
  }

  if spot.next(:east) is not none { put(edit frame, column + 1, row, "──────", :earth) }
  if spot.next(:south) is not none {
    for down in 1..=2 { put(edit frame, column, row + down, "│", :earth) }
  }
}

// An errand's mark is to the left of the roof, and a story's to the right.
fn draw_marks(edit frame: Frame, tonight: Night) {
  for call in tonight.calls_ahead() {
    if call.is_open(tonight.turn) and tonight.next_step(call.script) is some((place, _)) {
      (column, row) = position_of(place.spot())
      mark = calls_view.mark_of(call.script)
      across = if call.script.is_story() { 3 } else { -3 }
      put(edit frame, column + across, row - 1, mark.symbol, mark.ink)
    }
  }
}

pub fn draw(edit frame: Frame, tonight: Night) {
  for (column, row, picture, ink) in scenery { put(edit frame, column, row, picture, ink) }
  for spot in village.spots { draw_lanes_from(edit frame, spot) }
  for place in Place.all {
    (column, row) = position_of(place.spot())
    put_centered(
      edit frame,
      column,
      row - 1,
      roof(place),
      if place is :home { :glow } else { :faint },
    )
    put_centered(edit frame, column, row, place.title)
  }

  draw_marks(edit frame, tonight)

  // At a place she stands in front of the roof, so that its name can still be read.
  (column, row) = position_of(tonight.spot)
  is_at_place = Place.all.any(place => place.spot() == tonight.spot)
  put(edit frame, column - 1, if is_at_place { row - 1 } else { row }, "(@)", :flame)
}

// Three calls can meet at a place, and a row has room for two.
pub fn draw_choices(edit frame: Frame, app: App) {
  for index, script in app.choices() {
    if index % 2 == 0 { put(edit frame, 0, 21 + index / 2, " ") }
    paint.add(
      edit frame,
      if script == app.usual_choice() { "Enter" } else { "{index + 1}" },
      :heading,
    )
    progress = "{app.night.steps_done(script)}/{script.steps().size}"
    paint.add(edit frame, " {script.title} {progress}  ", calls_view.mark_of(script).ink)
  }
}
