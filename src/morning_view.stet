// Draws the morning: the cakes, and the record of her visits.
import extra/tui { Frame }
import ./calls_view
import ./morning { Cakes }
import ./night { Night }
import ./paint { Ink, put, put_centered }

const cake_picture: [Str; 3] = ["▓▓┃▓▓▓┃▓▓", "━━╋━━━╋━━", "▓▓┃▓▓▓┃▓▓"]

table cake_ink(cakes: Cakes) -> Ink {
  :perfect   => :good
  :firm      => :leaf
  :underdone => :straw
  :raw       => :plain
  :burnt     => :log
}

pub fn draw(edit frame: Frame, tonight: Night, number: u32) {
  cakes = morning.cakes_of(tonight)
  for row, line in cake_picture {
    for left in [2, 13, 58, 69] { put(edit frame, left, 1 + row, line, cake_ink(cakes)) }
  }

  put_centered(edit frame, 40, 1, "Dawn, after night {number}", :faint)
  put_centered(edit frame, 40, 2, "Chúc mừng năm mới!", :danger)
  put_centered(edit frame, 40, 3, cakes.title, :heading)
  _ = paint.put_paragraph(edit frame, 2, 5, cakes.remark)
  put(edit frame, 2, 8, morning.tally(tonight), :heading)

  entries = morning.record(tonight)
  if entries.is_empty() { put(edit frame, 2, 9, "You visited nobody.", :faint) }
  for index, entry in entries {
    mark = calls_view.mark_of(entry.began.script)
    put(edit frame, 2, 9 + index, "{mark.symbol} ", mark.ink)
    paint.add(edit frame, entry.line(), if entry.is_finished() { :plain } else { :faint })
  }

  paint.put_keys(edit frame, 23, [("n", "another night"), ("r", "this night again"), ("q", "quit")])
}
