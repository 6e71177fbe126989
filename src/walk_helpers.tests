// Helpers that take her about the village, with no keys and no screen.
import ./night { Night }
import ./scripts { Script }
import ./village { Place }

// Fails if dawn comes first.
pub fn walk_to(edit tonight: Night, place: Place) {
  while village.way(tonight.spot, place.spot()) is some(direction) { tonight.act(:walk(direction)) }
}

// Walks to the next step of an errand or a story, and takes it.
pub fn take_step(edit tonight: Night, script: Script) {
  (place, _) = tonight.next_step(script) else panic("it isn't finished")
  walk_to(edit tonight, place)
  tonight.act(:join(script))
}
