// How the cakes came out, and the record of her visits.
import ./clock
import ./night { Night, Visit }
import ./scripts { Script }

// Half an hour in a dry pot ruins the cakes, however long they simmered.
pub const turns_to_burn = 6

pub table Cakes | title: Str                       | remark: Str {
  perfect       | "Green, soft and cooked through" | "Grandmother cuts one with a thread of bamboo, tastes it, and puts the squarest on the altar. \"Next year,\" she says, \"you can wrap them too.\""
  firm          | "A little hard at the heart"     | "Grandmother chews for a long moment. \"They'll be good fried,\" she says, and gives you the crisp corner."
  underdone     | "Half cooked"                    | "Grandmother presses one with her thumb, and puts them all back in the pot. Tết will begin after lunch this year."
  raw           | "Wet rice in a leaf"             | "Grandmother looks at the cakes, and then at you. Luckily, nobody may be scolded on the first day of the year."
  burnt         | "Burnt to the pot"               | "The whole lane can smell it. By noon, three neighbors have each happened to bring round a spare cake."
}

fn cakes_after(cooked: Int, scorched: Int) -> Cakes {
  if scorched >= turns_to_burn { return :burnt }
  if cooked >= night.turns_to_cook { return :perfect }
  if cooked >= 90 { :firm } else if cooked >= 54 { :underdone } else { :raw }
}

pub fn cakes_of(tonight: Night) -> Cakes {
  // The verdict goes by the night's own counts, so no turn but a simmering one helps the cakes.
  claim (result is :perfect) == (tonight.cooked >= 108 and tonight.scorched < 6)
  claim (result is :firm) == (90 <= tonight.cooked < 108 and tonight.scorched < 6)
  claim (result is :underdone) == (54 <= tonight.cooked < 90 and tonight.scorched < 6)
  claim (result is :burnt) == (tonight.scorched >= 6)

  cakes_after(tonight.cooked, tonight.scorched)
}

// An errand or a story: the visit in which she began it, and how far she got.
pub data Entry { began: Visit, steps_done: Size }

pub fn Entry.is_finished(self) -> Bool { @steps_done >= @began.script.steps().size }

pub fn Entry.line(self) -> Text {
  script = @began.script
  progress = "{@steps_done} of {script.steps().size}"
  deed: Text = if @is_finished() { script.memory } else { "{script.title}: left after {progress}." }
  "{clock.time_of(@began.turn)}  {@began.place.title.pad_end(8)} {deed}"
}

spec fn is_true_to(entry: Entry, visits: [Visit]) -> Bool {
  script = entry.began.script
  visits.find_where(visit => visit.script == script) is some(first)
    and entry.began == visits[first]
    and entry.steps_done == visits.count(visit => visit.script == script)
}

// Where in the log an entry's errand or story first appears.
spec fn place_in_log(entry: Entry, visits: [Visit]) -> Int {
  visits.find_where(visit => visit.script == entry.began.script) else visits.size
}

// Returns an entry for each errand or story, in the order that she began them.
pub fn record(tonight: Night) -> List<Entry> {
  // Nothing is made up, nothing is left out, and nothing is there twice.
  claim every entry in result { is_true_to(entry, tonight.visits) }
  claim every visit in tonight.visits {
    result.count(entry => entry.began.script == visit.script) == 1
  }

  // They're in the order that she began them.
  claim every i in 1..result.size {
    place_in_log(result[i - 1], tonight.visits) < place_in_log(result[i], tonight.visits)
  }

  var entries = List<Entry>()
  for at, visit in tonight.visits {
    invariant every earlier in tonight.visits[..at] {
      entries.count(entry => entry.began.script == earlier.script) == 1
    }

    invariant every script: Script { entries.count(entry => entry.began.script == script) <= 1 }

    invariant every entry in entries { place_in_log(entry, tonight.visits) < at }
    invariant every i in 1..entries.size {
      place_in_log(entries[i - 1], tonight.visits) < place_in_log(entries[i], tonight.visits)
    }

    if entries.any(entry => entry.began.script == visit.script) { continue }
    entries.push(Entry { began: visit, steps_done: tonight.steps_done(visit.script) })
  }

  entries
}

fn share_finished(tonight: Night, of_stories: Bool) -> Text {
  kind = Script.all.filter(script => script.is_story() == of_stories)
  "{kind.count(script => tonight.next_step(script) is none)} of {kind.size}"
}

pub fn tally(tonight: Night) -> Text {
  errands = share_finished(tonight, of_stories: false)
  stories = share_finished(tonight, of_stories: true)
  "Simmered {tonight.cooked} of {clock.dawn} turns. Ran {errands} errands. Heard {stories} stories."
}

// The morning as plain text, to be left on the terminal after the game.
pub fn report(tonight: Night, number: u32) -> Text {
  var lines: List<Text> = [
    "Night {number}. The cakes: {cakes_of(tonight).title.lower_ascii()}.",
    tally(tonight),
  ]
  for entry in record(tonight) { lines.push(entry.line()) }
  lines.join("\n")
}
