import random
import ./walk_helpers { take_step, walk_to }

const keys: [Key] = [
  :up,
  :down,
  :left,
  :right,
  :tab,
  :enter,
  :backspace,
  :delete,
  :char(' '),
  :char('1'),
  :char('2'),
  :char('3'),
  :char('x'),
  :char('u'),
  :char(','),
  :char('.'),
  :char('<'),
  :char('>'),
  :char('w'),
  :char('e'),
  :char('h'),
  :char('p'),
  :char('g'),
  :char('?'),
  :char('n'),
  :char('r'),
]

// README.md's table of keys, written out again. Returns none for a key that leaves the night alone.
fn action_at_the_fire(key: Key, pile: Column) -> Action? {
  match key {
    :char('1') => :tend(:lay(:straw, pile))
    :char('2') => :tend(:lay(:husks, pile))
    :char('3') => :tend(:lay(:log, pile))
    :char('x') | :backspace | :delete => :tend(:take_back(pile))
    :char(',' | '<') => :tend(:shift(pile, try Column.of(pile - 1)))
    :char('.' | '>') => :tend(:shift(pile, try Column.of(pile + 1)))
    :char('w') => :tend(:top_up)
    :char('e') => :tend(:fetch_ember(pile))
    else => none
  }
}

fn action_in_the_lanes(key: Key, tonight: Night) -> Action? {
  here = Script.all.filter(script => tonight.place_to_join(script) is not none)
  begun = tonight.visits.map(visit => visit.script).filter(script => here.has(script))
  match key {
    :up => :walk(:north)
    :down => :walk(:south)
    :left => :walk(:west)
    :right => :walk(:east)
    :char('h') => :walk(try village.way(tonight.spot, village.home))
    :enter => :join(try (begun.last() else here.first()))
    :char('1') => :join(try here.get(0))
    :char('2') => :join(try here.get(1))
    :char('3') => :join(try here.get(2))
    else => none
  }
}

fn action_of(key: Key, app: App) -> Action? {
  if app.pause is not none { return none }
  if key == :char(' ') { return :wait }
  if key == :char('g') { return trip.next_action(app.night, app.trip.calls) }
  match app.screen {
    :scene(:yard) => action_at_the_fire(key, app.picked_pile)
    :scene(:lanes) => action_in_the_lanes(key, app.night)
    :trip_page(_, _) => none
  }
}

// A slow model of the night, which keeps each action and the pile that was picked for it. It undoes
// a change by playing the night again without it.
type Model { number: u32, night: Night, done: List<(Action, Column)> = [] }

fn Model.new(number: u32) -> Model {
  Model { number, night: Night.new(schedule.for_night(number)) }
}

fn Model.act(edit self, action: Action, pile: Column) {
  @night.act(action) catch _ { return }
  @done.push((action, pile))
}

// Returns the pile to pick, or none if there's nothing to undo.
fn Model.undo(edit self) -> Column? {
  (last, pile) = try @done.last()
  if last is not :tend(:lay(_, _) | :take_back(_) | :shift(_, _)) { return none }
  _ = @done.pop()
  @night = Night.new(schedule.for_night(@number))
  for (action, _) in @done { @night.act(action) }
  pile
}

const undone = Message { kind: :reply, text: "Undone." }
const nothing_to_undo = Message { kind: :reply, text: "Nothing to undo.", is_warning: true }

fn press_both(edit app: App, edit model: Model, key: Key) {
  before = app
  app.press(key)
  if key == :char('u') and before.pause is none and before.screen is :scene(:yard) {
    picked = model.undo()
    expect app.picked_pile == (picked else before.picked_pile) and app.trip == before.trip
    expect app.message == if picked is none { nothing_to_undo } else { undone }
  } else if action_of(key, before) is some(action) {
    model.act(action, before.picked_pile)
  }

  expect (key, app.night) == (key, model.night)
}

// The claims on `Night.act` only hold for the game if the keys change the night in no other way.
test "all night, a key does its one action, undoes one or does nothing" (number: u32, seed: u32) {
  var app = App.new(number), model = Model.new(number), rng = random.new(seed)
  while not model.night.is_over() {
    press_both(edit app, edit model, keys[rng.below(keys.size)])

    // The claims on `App.go` take this for granted.
    planned = app.trip.calls
    expect planned.all(call => model.night.calls_ahead().has(call))
    expect Set.of(planned.map(call => call.script)).size == planned.size
  }
}

// With every key as likely as the next, she seldom stays at the fire long enough to undo much.
test "in a long spell at the fire, u undoes each change in order" (seed: u32) {
  fire_keys = "123x,.uu".chars.map(letter => Key.char(letter)) + [:left, :right]
  var app = App.new(4), model = Model.new(4), rng = random.new(seed)
  for _ in 0..8 {
    for _ in 0..40 {
      press_both(edit app, edit model, fire_keys[rng.below(fire_keys.size)])
    }

    for _ in 0..rng.below(20) { press_both(edit app, edit model, :char('u')) }
    press_both(edit app, edit model, :char(' '))
  }
}

test "there's no limit on how many changes can be undone" {
  var app = App.new(4)
  app.press(:char('3'))
  for _ in 0..5000 {
    app.press(:char('.'))
    app.press(:char(','))
  }

  for _ in 0..10_001 { app.press(:char('u')) }
  expect app.night == App.new(4).night and app.message == undone
}

fn text_of(app: App) -> Text { app.message?.text else "" }

// NOTES.md's list of replies, by their words.
fn is_reply(text: Str) -> Bool {
  night.Refusal.all.any(refusal => refusal.message == text)
    or text is "That call would close before you could finish it." | "Undone." | "Nothing to undo."
      | "You're home, with no call left to do."
}

test "all night, each message stays just as long as it should" (number: u32, seed: u32) {
  var app = App.new(number), rng = random.new(seed)
  while not app.night.is_over() {
    (before, key) = (app, keys[rng.below(keys.size)])
    app.press(key)

    // With nothing on the screen, all that the key leaves there is its own message.
    var alone = App { ..before, message: none }
    alone.press(key)
    is_unmoved = (app.night, app.trip, app.picked_pile, app.screen)
      == (before.night, before.trip, before.picked_pile, before.screen)
    is_same_turn = app.night.turn == before.night.turn
    stays = alone.message is none
      and if is_reply(text_of(before)) { is_unmoved } else { is_same_turn }
    expect (key, app.message) == (key, if stays { before.message } else { alone.message })
    expect app.message is none or text_of(app) != ""
  }
}

// The nights that one of the other keys could lead to, from the lanes.
fn nights_by_hand(app: App) -> List<Night> {
  others = keys.filter(key => key is not :char('g'))
  others.map(key => {
    var by_hand = App { ..app, screen: :scene(:lanes) }
    by_hand.press(key)
    by_hand.night
  })
}

test "all night, g spends one turn as another key could have" (number: u32, seed: u32) {
  var app = App.new(number), rng = random.new(seed)
  while not app.night.is_over() {
    if app.night.calls_ahead().get(rng.below(20)) is some(call) { app.toggle(call) }
    before = app
    app.press(:char('g'))
    if app.night == before.night {
      expect app.night.is_at_home()
      expect trip.timetable(app.night, app.trip.calls).legs.all(leg => leg is none)
      app.press(:char(' '))
    } else {
      expect app.night.turn == before.night.turn + 1 and nights_by_hand(before).has(app.night)
    }
  }
}

test "where three calls meet, each digit picks its own" {
  (digit, script) = each(('1', Script.calf), ('2', Script.couplet), ('3', Script.prince))
  var tonight =
    Night.new(Script.all.map(other => schedule.Call { script: other, opens: 0, closes: 99 }))
  for errand in [Script.calf, :couplet, :couplet] { take_step(edit tonight, errand) }
  walk_to(edit tonight, :widow)
  var app = App { night_number: 1, night: tonight, screen: :scene(:lanes) }
  app.press(:char(Char(digit)))
  expect app.night.visits[3..].map(visit => visit.script) == [script]
}

test "in the morning, the night's keys leave the record as it is" {
  var app = App.new(1)
  while not app.night.is_over() { app.press(:char(' ')) }
  dawn = app.night
  for key in keys {
    if key is not :char('n' | 'r') { app.press(key) }
    expect app.night == dawn
  }
}
