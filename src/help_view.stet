// Draws the page that opens the game and explains it.
import extra/tui { Frame }
import ./clock
import ./hearth
import ./night
import ./paint { put, put_centered, put_paragraph }

const opening = "It's the night before Tết, and for the first time the pot of bánh chưng is yours to mind. But neighbors need a hand, and there are stories in other yards. You can go as far as the fire that you leave behind you."

fn sections() -> List<(Text, Text)> {
  [
    (
      "The fire",
      "A burning piece heats the pieces beside, above and below it. A piece catches once it has gathered the heat that it needs, and goes cold if it gets none for a turn. One log can't light another without help. Stacking takes no time, and the tongs can move what's alight. If the fire dies, fetch an ember and lay straw against it.",
    ),
    (
      "The pot",
      "It simmers while the whole fire gives {hearth.min_simmer_heat} to {hearth.max_simmer_heat} heat, and a full pot lasts {hearth.full_pot} turns. The cakes need {night.turns_to_cook} simmering turns of the night's {clock.dawn}. Boiling over doesn't count. A dry pot scorches, and six scorching turns burn the cakes. Topping up takes a turn, which can still scorch. The forecast and its chart are exact, until you touch something.",
    ),
    (
      "The lanes",
      "Each stretch of lane takes a turn, as does each step of an errand (!) or a story (♪). Errands are repaid in fuel, which you need for long trips.",
    ),
    (
      "Trips",
      "Press p to pick calls, and the trip line says when you'd be home, and what simmer you'd spare or lose. Each g takes one turn of the trip.",
    ),
  ]
}

pub fn draw(edit frame: Frame) {
  put_centered(edit frame, 40, 0, "~ Keep the Pot Boiling ~", :flame)
  var row = put_paragraph(edit frame, 1, 1, opening, :husks)
  for (title, text) in sections() {
    // A title has no row of its own, so that the help fits on one page.
    top = row + 1
    row = put_paragraph(edit frame, 1, top, "{title}. {text}")
    put(edit frame, 1, top, "{title}.", :heading)
  }

  paint.put_keys(edit frame, 23, [("Any key", "go to the pot"), ("?", "brings this page back")])
}
