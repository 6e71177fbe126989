// The colors of the night, and helpers for drawing with them.
import extra/tui { Color, Frame, Run, Style }

pub const columns = 80
pub const rows = 24

// The scene is on the left, and lists start in this column.
pub const panel_left = 50

// A rule runs below the scene, with the trip line set into it and the message under it.
pub const rule_row = 18

// The game paints its own background, so that it's night on a light terminal too.
const night_sky = Color.numbered(233)

pub table Ink | number: u8 | is_bold: Bool {
  plain       | 252        | false
  heading     | 222        | true
  faint       | 245        | false
  earth       | 137        | false
  straw       | 186        | false
  husks       | 180        | false
  log         | 130        | false
  flame       | 220        | true
  good        | 114        | true
  cold        | 74         | false
  danger      | 203        | true
  water       | 25         | false
  leaf        | 65         | false
  blossom     | 218        | false
  glow        | 202        | true
}

fn Ink.style(self) -> Style {
  Style { color: :numbered(@number), background: night_sky, bold: @is_bold }
}

pub fn put(edit frame: Frame, column: Int, row: Int, text: Str, ink: Ink = :plain) {
  frame.put(column, row, text, ink.style())
}

// Carries on from where the last text ended.
pub fn add(edit frame: Frame, text: Str, ink: Ink = :plain) { frame.append(text, ink.style()) }

pub fn put_centered(edit frame: Frame, middle: Int, row: Int, text: Str, ink: Ink = :plain) {
  put(edit frame, middle - tui.display_width(text) / 2, row, text, ink)
}

// Wraps text into the space between two margins, and returns the row below it.
pub fn put_paragraph(
  edit frame: Frame,
  margin: Size,
  top: Int,
  text: Str,
  ink: Ink = :plain,
) -> Int {
  lines = tui.wrap([Run { text, style: ink.style() }], columns - 2 * margin)
  for index, line in lines { frame.put_row(margin, top + index, line) }
  top + lines.size
}

// Writes a row of keys, each followed by what it does.
pub fn put_keys(edit frame: Frame, row: Int, keys: [(Str, Str)], left: Int = 0) {
  put(edit frame, left, row, " ")
  for (key, meaning) in keys {
    add(edit frame, key, :heading)
    add(edit frame, " {meaning}  ", :faint)
  }
}

pub fn blank(size: (Int, Int)) -> Frame {
  var frame = Frame.new(size)
  for row in 0..frame.rows { put(edit frame, 0, row, " ".repeat(frame.columns)) }
  frame
}
