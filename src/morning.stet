// How the cakes came out, and the record of her visits.
import ./clock
import ./night { Night }
import ./scripts { Script }

// Half an hour in a dry pot ruins the cakes, however long they simmered.
pub const turns_to_burn = 6

pub table Cakes | title: Str                       | remark: Str {
  perfect       | "Green, soft and cooked through" | "Grandmother cuts one with a thread of bamboo, tastes it, and puts the squarest on the altar. \"Next year,\" she says, \"you can wrap them too.\""
  firm          | "A little hard at the heart"     | "Grandmother chews for a long moment. \"They'll be good fried,\" she says, and gives you the crisp corner."
  underdone     | "Half cooked"                    | "Grandmother presses one with her thumb, and puts them all back in the pot. Tết will begin after lunch this year."
  raw           | "Wet rice in a leaf"             | "Grandmother looks at the cakes, and then at you. Luckily, nobody may be scolded on the first day of the year."
  burnt         | "Burnt to the pot"               | "The whole lane can smell it. By noon, three neighbors have each happened to bring round a spare cake."
}

pub fn cakes_after(cooked: Int, scorched: Int) -> Cakes {
  claim (result is :perfect) == (cooked >= 108 and scorched < 6)
  claim (result is :burnt) == (scorched >= 6)

  if scorched >= turns_to_burn { return :burnt }
  if cooked >= night.turns_to_cook { return :perfect }
  if cooked >= 90 { :firm } else if cooked >= 54 { :underdone } else { :raw }
}

pub fn cakes_of(tonight: Night) -> Cakes { cakes_after(tonight.cooked, tonight.scorched) }

pub data Entry { script: Script, is_finished: Bool, line: Text }

// Returns an entry for each errand or story, with the time and place at which she began it.
pub fn record(tonight: Night) -> List<Entry> {
  var entries = List<Entry>()
  for visit in tonight.visits {
    script = visit.script
    if entries.any(entry => entry.script == script) { continue }

    is_finished = tonight.next_step(script) is none
    progress = "{tonight.steps_done(script)} of {script.steps().size}"
    deed: Text = if is_finished { script.memory } else { "{script.title}: left after {progress}." }
    line = "{clock.time_of(visit.turn)}  {visit.place.title.pad_end(8)} {deed}"
    entries.push(Entry { script, is_finished, line })
  }

  entries
}

fn share_finished(tonight: Night, of_stories: Bool) -> Text {
  kind = Script.all.filter(script => script.is_story() == of_stories)
  "{kind.count(script => tonight.next_step(script) is none)} of {kind.size}"
}

pub fn tally(tonight: Night) -> Text {
  errands = share_finished(tonight, of_stories: false)
  stories = share_finished(tonight, of_stories: true)
  "Simmered {tonight.cooked} of {clock.dawn} turns. Ran {errands} errands. Heard {stories} stories."
}

// The morning as plain text, to be left on the terminal after the game.
pub fn report(tonight: Night, number: u32) -> Text {
  var lines: List<Text> = [
    "Night {number}. The cakes: {cakes_of(tonight).title.lower_ascii()}.",
    tally(tonight),
  ]
  for entry in record(tonight) { lines.push(entry.line) }
  lines.join("\n")
}
