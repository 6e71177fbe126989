// The state of the interface, and what each key does. Nothing here draws.
part app_spec

import extra/tui { Key }
import ./clock { Turn }
import ./hearth
import ./night { Action, Chore, Night }
import ./schedule { Call }
import ./scripts { Script }
import ./stack { Column, Stack }
import ./trip { Trip }
import ./village

pub type Scene = yard | lanes

// The trip page covers a scene, and its picked row is a place in `Night.calls_ahead`.
pub type Screen = scene(Scene) | trip_page(back_to: Scene, picked_row: Size)

// What the next key answers, before the night goes on.
pub type Pause = help | asking_to_quit

// News tells what has happened. A reply answers a key, and is only about what was in front of her.
pub type MessageKind = news | reply

// Its kind decides how long a message stays, and a warning is shown in red.
pub data Message { kind: MessageKind, text: Text, is_warning: Bool = false }

fn news(take text: Text) -> Message { Message { kind: :news, text } }

fn reply(take text: Text) -> Message { Message { kind: :reply, text } }

fn refusal(take text: Text) -> Message { Message { kind: :reply, text, is_warning: true } }

// All that a message could seem to be about.
data Subject { turn: Turn, stack: Stack, trip: Trip, picked_pile: Column, screen: Screen }

// Whether a message is still shown after a key that brings none of its own.
fn Message.stays(self, before: Subject, after: Subject) -> Bool {
  match @kind {
    :news => after.turn == before.turn
    :reply => after == before
  }
}

// How things stood just before a change to the stack.
pub data Snapshot { night: Night, picked_pile: Column }

pub data App {
  night_number: u32,
  night: Night,
  trip: Trip = Trip.new(),
  screen: Screen = :scene(:yard),
  pause: Pause? = none,
  picked_pile: Column = 2,
  turns_ahead: hearth.Water = 0,  // How far into the fire's future the player is looking.
  message: Message? = news(first_advice),
  has_quit: Bool = false,

  // One for each change that she can undo. They're shared, since every event copies the app.
  history: List<Frozen<Snapshot>> = [],
}

const first_advice = "\"Lay a log, and husks on top of it,\" says Grandmother, \"then the same again beside it. Each lights the next.\" She goes in to sleep."

pub fn App.new(night_number: u32) -> App {
  claim result.history.is_empty()

  App { night_number, night: Night.new(schedule.for_night(night_number)) }
}

pub fn App.press(edit self, key: Key) {
  spec before = old self

  // Each change is remembered until it's undone or a turn is spent, and nothing else is.
  claim if key != :char('u') and not before.night.is_over() { is_remembered(before, self) }

  // At the fire, u undoes the last of them. Anywhere else, it's only a key to end a pause.
  claim if key == :char('u') {
    if is_at_fire(before) {
      is_undone(before, self)
    } else if not before.has_quit {
      self == App { ..before, pause: none }
    }
  }

  // It never changes the trip, spends or regains a turn, makes or loses fuel, or reaches the fire
  // when she's away.
  claim if key == :char('u') { @trip == before.trip }
  claim if key == :char('u') and is_history_safe(before) {
    night.is_restacked(before.night, @night) and (@night.is_at_home() or @night == before.night)
  }

  // That holds all night, since the history starts empty and every key keeps it safe.
  claim if is_history_safe(before) { is_history_safe(self) }

  // A reply is never left beside something that it wasn't about, and no message goes too soon.
  claim if not before.night.is_over() { is_reply_in_place(before, key, self) }
  claim if not before.night.is_over() { is_message_kept(before, self) }

  match @pause.take() {
    some(:help) => if key == :char('q') { @ask_to_quit() }
    some(:asking_to_quit) => @has_quit = key == :char('y')
    none if @night.is_over() => @press_in_morning(key)
    none => @press_and_update_message(key)
  }
}

// The earlier message is set aside first, since the key's own may have the very same words.
fn App.press_and_update_message(edit self, key: Key) {
  (earlier, subject) = (@message.take(), @subject())
  @press_at_night(key)
  if @message is none and earlier is some(message) and message.stays(subject, @subject()) {
    @message = earlier
  }
}

fn App.subject(self) -> Subject {
  Subject {
    turn: @night.turn,
    stack: @night.hearth.stack,
    trip: @trip,
    picked_pile: @picked_pile,
    screen: @screen,
  }
}

// While she can't see the game, all that she can do is quit.
pub fn App.press_while_hidden(edit self, key: Key) {
  if key == :char('q') or @pause is some(:asking_to_quit) { @press(key) }
}

// A night isn't saved, so one that has begun takes a second key to abandon.
fn App.ask_to_quit(edit self) {
  if @night.turn == 0 { @has_quit = true } else { @pause = :asking_to_quit }
}

// None of the night's keys but q works here, so one that's held down can't sweep the record away.
fn App.press_in_morning(edit self, key: Key) {
  match key {
    :char('n') => self = App.new(@night_number +% 1)
    :char('r') => self = App.new(@night_number)
    :char('q') => @has_quit = true
    else => {}
  }
}

fn App.press_at_night(edit self, key: Key) {
  // Planning never changes the night. On the trip page, only waiting and going do.
  claim if key == :char('p') or (old @screen is :trip_page(_, _) and key is not :char(' ' | 'g')) {
    @night == old @night
  }

  if key is not :up | :down | :char('u') { @turns_ahead = 0 }
  match key {
    :char(' ') => _ = @attempt(:wait)
    :char('?') => @pause = :help
    :char('q') => @ask_to_quit()
    :char('g') => @go()
    :char('p') => @screen = @screen.after_p()
    :tab => @screen = @screen.after_tab()
    else => match @screen {
      :scene(:yard) => @press_in_yard(key)
      :scene(:lanes) => @press_in_lanes(key)
      :trip_page(back_to, picked_row) => @press_on_trip_page(key, back_to, picked_row)
    }
  }
}

fn Screen.after_p(self) -> Screen {
  match self {
    :scene(scene) => :trip_page(scene, 0)
    :trip_page(back_to, _) => :scene(back_to)
  }
}

fn Screen.after_tab(self) -> Screen {
  match self {
    :scene(:yard) => :scene(:lanes)
    :scene(:lanes) => :scene(:yard)
    :trip_page(back_to, _) => :scene(back_to)
  }
}

fn App.go(edit self) {
  require not @night.is_over()
  spec before = old @night
  spec calls = (old @trip).calls

  // Unless the trip is over, g spends exactly one turn, and leaves the hearth alone.
  claim if trip.is_over(before, calls) { @night == before }
  claim if trip.is_trip_in(before, calls) and not trip.is_over(before, calls) {
    @night.turn == before.turn + 1 and @night.hearth == before.hearth.after_turn()
  }

  // It never puts the trip off its timetable.
  claim if trip.is_trip_in(before, calls) { trip.is_on_time(before, @night, calls) }

  if trip.next_action(@night, @trip.calls) is some(action) {
    _ = @attempt(action)
    proof if trip.is_trip_in(before, calls) {
      trip.next_action_is_on_time(before, action, @night, calls)
    }
  } else {
    @message = reply("You're home, with no call left to do.")
  }

  @screen = :scene(if @night.is_at_home() { :yard } else { :lanes })
}

fn App.press_on_trip_page(edit self, key: Key, back_to: Scene, picked_row: Size) {
  calls = @night.calls_ahead()
  match key {
    :up if picked_row > 0 => @screen = :trip_page(back_to, picked_row - 1)
    :down if picked_row + 1 < calls.size => @screen = :trip_page(back_to, picked_row + 1)
    :enter => if calls.get(picked_row) is some(call) { @toggle(call) }
    else => {}
  }
}

// The pick follows its call as others close. If its own call closes, the first is picked.
fn Screen.keep_up_with(edit self, before: Night, after: Night) {
  :trip_page(back_to, picked_row) = self else return
  picked_call = before.calls_ahead().get(picked_row)
  self = :trip_page(back_to, after.calls_ahead().find_where(call => call == picked_call) else 0)
}

fn App.toggle(edit self, call: Call) {
  if not @trip.toggle(@night, call) {
    @message = refusal("That call would close before you could finish it.")
  }
}

fn App.press_in_lanes(edit self, key: Key) {
  match key {
    :up => @walk(:north)
    :down => @walk(:south)
    :left => @walk(:west)
    :right => @walk(:east)
    :enter => @join(@usual_choice())
    :char('1') => @join(@choices().get(0))
    :char('2') => @join(@choices().get(1))
    :char('3') => @join(@choices().get(2))
    :char('h') => if village.way(@night.spot, village.home) is some(direction) { @walk(direction) }
    else => {}
  }
}

// Returns what she can do where she stands, in the order of its keys.
pub fn App.choices(self) -> List<Script> {
  Script.all.filter(script => @night.place_to_join(script) is not none)
}

// Enter carries on with what she did last, so that it never wanders off in the middle of a story.
pub fn App.usual_choice(self) -> Script? {
  choices = @choices()
  @night.visits.last_where(visit => choices.has(visit.script))?.script else choices.first()
}

fn App.join(edit self, choice: Script?) {
  if choice is some(script) {
    _ = @attempt(:join(script))
  } else {
    @message = refusal(night.Refusal.not_called.message)
  }
}

fn App.walk(edit self, direction: village.Direction) {
  if @attempt(:walk(direction)) and @night.is_at_home() { @screen = :scene(:yard) }
}

fn App.press_in_yard(edit self, key: Key) {
  match key {
    :left => @picked_pile = max(@picked_pile - 1, 0)
    :right => @picked_pile = min(@picked_pile + 1, stack.width - 1)
    :up => @turns_ahead = min(@turns_ahead + 1, hearth.full_pot)
    :down => @turns_ahead = max(@turns_ahead - 1, 0)
    :char('1') => @tend(:lay(:straw, @picked_pile))
    :char('2') => @tend(:lay(:husks, @picked_pile))
    :char('3') => @tend(:lay(:log, @picked_pile))
    :char('x') | :backspace | :delete => @tend(:take_back(@picked_pile))
    :char(',' | '<') => @shift_to(@picked_pile - 1)
    :char('.' | '>') => @shift_to(@picked_pile + 1)
    :char('u') => @undo()
    :char('w') => @tend(:top_up)
    :char('e') => @tend(:fetch_ember(@picked_pile))
    else => {}
  }
}

fn App.tend(edit self, chore: Chore) { _ = @attempt(:tend(chore)) }

// The pick follows the tongs, so that the same key carries the piece further.
fn App.shift_to(edit self, place: Int) {
  column = Column.of(place) else return
  if @attempt(:tend(:shift(@picked_pile, column))) { @picked_pile = column }
}

fn App.undo(edit self) {
  if @history.pop() is some(before) {
    (@night, @picked_pile) = (before.night, before.picked_pile)
    @turns_ahead = 0
    @message = reply("Undone.")
  } else {
    @message = refusal("Nothing to undo.")
  }
}

// Returns false if the action was refused.
fn App.attempt(edit self, action: Action) -> Bool {
  before = Snapshot { night: @night, picked_pile: @picked_pile }
  @night.act(action) catch reason {
    @message = refusal(reason.message)
    return false
  }

  // Only stacking takes no time. Undoing past anything else would unburn the fire.
  if @night.turn == before.night.turn { @history.push(Frozen.of(before)) } else { @history.clear() }
  @trip.keep_up_with(@night)
  @screen.keep_up_with(before.night, @night)
  @narrate(action)
  true
}

fn App.narrate(edit self, action: Action) {
  match action {
    :wait => @message = news("Five minutes pass.")
    :walk(_) => if @night.is_at_home() { @message = news("You're back at the pot.") }
    :join(script) => @message = news(line_just_played(@night, script))
    :tend(:top_up) => @message = news("You ladle in hot water until it covers the cakes.")
    :tend(:fetch_ember(_)) => @message = news("You bring an ember from the kitchen stove.")
    :tend(_) => {}
  }
}

fn line_just_played(tonight: Night, script: Script) -> Text {
  (_, line) = script.steps()[tonight.steps_done(script) - 1]
  if tonight.next_step(script) is not none { return line }
  match script.kind {
    :errand(fuel, count) => "{line} (+{fuel.amount(count)})"
    :story => "{line} (The end.)"
  }
}
