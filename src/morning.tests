import ./schedule { Call }
import ./village { Place }
import ./walk_helpers { walk_to }

test "the cakes are judged by the turns that simmered" {
  expect [0, 53, 54, 89, 90, 107, 108, 120].map(cooked => cakes_after(cooked, 0))
    == [:raw, :raw, :underdone, :underdone, :firm, :firm, :perfect, :perfect]
  expect cakes_after(110, 5) == :perfect and cakes_after(110, 6) == :burnt
}

fn visit(edit tonight: Night, place: Place, script: Script, steps: Int) {
  walk_to(edit tonight, place)
  for _ in 0..steps { tonight.act(:join(script)) }
}

test "the record has what she began, in order, and only counts what she finished" {
  var tonight = Night.new(Script.all.map(script => Call { script, opens: 0, closes: 99 }))
  visit(edit tonight, :widow, :prince, 2)
  visit(edit tonight, :well, :leaves, 3)
  visit(edit tonight, :pagoda, :demons, 0)
  visit(edit tonight, :widow, :prince, 2)
  expect report(tonight, 7).lines() == [
    "Night 7. The cakes: wet rice in a leaf.",
    "Simmered 12 of 120 turns. Ran 1 of 8 errands. Heard 0 of 5 stories.",
    "20:15  Bà Nụ    Hear how the cakes began: left after 4 of 5.",
    "20:50  Well     Washed forty leaves with little Bống.",
  ]
}

test "an errand that ends somewhere else is recorded where she began it" {
  var tonight = Night.new([Call { script: :branch, opens: 0, closes: 99 }])
  expect record(tonight).is_empty()
  for (place, _) in Script.branch.steps() { visit(edit tonight, place, :branch, 1) }
  expect record(tonight).map(entry => entry.line())
    == ["20:35  Garden   Carried peach blossom to the hall's altar."]
}
