# Keep the Pot Boiling

This is a game for the terminal. It's the night before Tết, the Vietnamese New Year, and the pot of
sticky rice cakes is yours to mind. It has to simmer until dawn, but the neighbors need help, and
stories are being told in other yards. You stack fuel so that it catches in sequence, and go out for
as long as the simmer will last. Morning brings the cakes and a record of your visits.

    stet build
    tmp/main               # a night picked at random
    tmp/main --night 4     # the same calls at the same times, whenever it's played

The game needs a terminal of at least 80 by 24.

## A first night
1. Run `tmp/main --night 4`, and press `Space` to close the help. Grandmother's fire will simmer the
   pot for 12 turns.
2. Press `3` `2` `→` `3` `2` to lay two more logs, each with husks on top. The forecast at the top
   now says "Simmers 20 turns".
3. Press `p` to see who is calling, and `Enter` to add the first errand to your trip. The trip line
   appears. It follows every key, so you can always build the fire to fit it.

       Trip 17 turns, home 21:25: 3 to spare

4. Press `g` 17 times. You take the scholar's couplet to Bà Nụ, earn 8 husks, and are home at 21:25.
5. To cook the cakes, you would now build the fire up again, top up the water with `w`, and plan the
   next trip. To see the morning instead, hold `Space` until dawn, and press `q`. The game prints:

       Night 4. The cakes: wet rice in a leaf.
       Simmered 20 of 120 turns. Ran 1 of 8 errands. Heard 0 of 5 stories.
       20:20  Scholar  Took Bà Nụ her couplet, and read it to her.

## How to play
A night is 120 turns of five minutes, from 20:00 to 06:00, and it isn't saved. Time only passes when
you spend a turn. Stacking and planning are free.

| Where | Keys |
|-|-|
| At the fire | `←` `→` pick a pile. `1` `2` `3` lay straw, husks or a log, and `x` takes one back. `,` `.` move the top piece with the tongs, and `u` undoes a change. `↑` `↓` look ahead. `w` tops up the water, and `e` fetches an ember for a dead fire. |
| In the lanes | The arrows walk, and `h` takes a step toward home. `Enter` helps or listens, and a digit picks another call at the same place. |
| On the trip page | `↑` `↓` pick a call. `Enter` adds it to the end of the trip, or removes it. `p` or `Tab` goes back. |
| Anywhere, until dawn | `Tab` switches between the fire and the lanes. `p` opens the trip page, and `g` spends a turn on the trip, or on a step toward home if no call is left to do. `Space` waits, `?` explains and `q` quits. |
| In the morning | `n` starts the next night, `r` plays this one again and `q` quits. |

**The fire** is seven piles, each up to three pieces high. A burning piece heats the pot, and the
pieces beside, above and below it. A piece catches once it has gathered the heat that it needs, and
goes cold if it gets none for a turn. When a piece burns away, those above it drop.

| Piece | Heat that it needs | Heat that it gives in a turn | Turns that it burns |
|-|-|-|-|
| Straw | 2 | 4 | 2 |
| Husks | 6 | 2 | 6 |
| A log | 20 | 3 | 6 |
| An ember | It comes alight. | 2 | 3 |

A piece is always laid cold, and only unlit fuel can go back on the woodpile. The tongs move a piece
as it is, with its warmth or its turns left.

**The pot** holds 32 measures of water. It simmers while the whole fire gives 3 to 10 heat, which
uses one measure a turn. With more heat it boils over, which uses three and doesn't cook. A dry pot
scorches at 3 heat or more. Topping up and fetching an ember each take a turn, and take effect as it
ends, so the turn that you spend topping up can still scorch.

**The cakes** are cooked through after 108 simmering turns. They're hard at the heart from 90, half
cooked from 54, and raw below that. Six scorching turns in the night burn them, whatever else
happened.

**The calls** are eight errands (!) and five stories (♪). Each of their steps takes a turn, as does
each stretch of lane. An errand's last step puts a gift of fuel straight on your woodpile.

**Undoing** only works at the fire. A change is a piece laid, taken back or moved. Each `u` puts the
stack, the woodpile and the picked pile back as they were before one more change, warmth and all.
You can undo every change since the last turn that you spent, and none before it. There's no redo.

## What's proved
`stet prove` shows that these rules hold for every input. They're about the game's state and not its
screen, and the next section says what they leave out.

- **The fire.** A piece catches exactly when its neighbors have given it the heat in the table
  above. What's alight has one turn less after each turn, and is gone after its last. All the heat
  that the pot gets is gone from the stack, and a dead fire never restarts by itself.
- **The pot.** It simmers, boils over, scorches and uses water as described above. If nobody touches
  the fire or the pot, it simmers for every turn of the forecast, and not in the next.
- **The cakes.** Every simmering turn counts toward cooking them, every scorching turn counts toward
  burning them, and no other turn does. They're graded by those counts, as described above.
- **Your actions.** An action is refused just when the rules forbid it, and a refusal changes
  nothing. You can only tend the fire at home, and only move by one stretch of lane at a time. Each
  turn that you spend burns the fire for exactly one turn, and a chore takes effect as its turn
  ends.
- **Fuel.** Stacking takes no time, never loses a piece or makes one, and leaves the water and the
  other pieces alone. Only an ember or an errand's gift adds to the heat that's left in the yard,
  and a gift is just what the errand offers.
- **A trip's times.** They're those of taking each call's remaining steps in order, by shortest
  walks, waiting where you're early, and then walking home. A call is skipped, or can't be added,
  just when its last step couldn't be taken before it closes. Going on with a trip spends one turn,
  unless you're home with no call left to do, and keeps to those times.
- **A trip's cost.** Given how many turns you'll be away, the spare, lost and scorching turns are
  exact, and so is "enough for the night", as long as nobody touches the fire or the pot. If you
  then top up at once, unless it's dawn, the cakes are burnt by then just when the verdict was
  "burnt!".
- **Planning.** `p` doesn't change the night, and nor does any key on the trip page but `Space` and
  `g`.
- **Undoing.** At the fire, each `u` puts the night and the picked pile back exactly as they were
  before one more change. It never changes the trip or the time, loses or makes fuel, or touches the
  fire while you're away. Spending a turn leaves nothing to undo.
- **Messages.** Until dawn, a reply such as a refusal goes when a key spends a turn, changes the
  stack or the trip, moves a pick or switches screens. The only replies that such a key can bring
  are "Undone." and "You're home, with no call left to do.", each when it's true. Otherwise a
  message stays at least until a turn is spent or a reply takes its place.
- **The record.** It has one entry for each errand or story that you began, and no other, in the
  order that you began them. Each has the true time and place of your first step, and the number of
  steps that you took.
- **Crashes.** The rules for waiting, walking, visiting and tending the fire or the pot can't stop
  with an internal error, short of a woodpile of 2^56 pieces.

## What's only tested
`stet test --scripts` checks the rest, on examples and on random play.

- The proofs about planning, undoing and messages are of the keys themselves. That every other key
  does its one action just once, `g` included, and changes the night in no other way, is only
  tested.
- The proofs about going on with a trip, and about the replies to `g`, suppose that the trip holds
  only this night's calls, each once. That's only tested, as is that `g` leaves the remaining calls
  in the trip. So it's only tested that a whole trip comes true as it was shown, and that `g` only
  does what another key could have done.
- All that's drawn or printed is only tested. That includes the forecast as it's shown, each piece's
  "in 3", the way home, the lists of calls, a trip's waits, the record's wording and totals, and
  that nothing runs off the screen.
- Tests check what each message says, that a key's own message is the one shown, and that news goes
  with the next turn. They also check looking ahead, and that the pick follows its call.
- Tests check how a night begins, where the lanes and places are, and the hours of the calls.
- That every night can be won is only tested. A scripted player answers each call, at each time that
  it can open, and still cooks the cakes through.
- It isn't proved that planning, finding a trip's next move, undoing or drawing can't stop with an
  internal error, and the proofs above say nothing of a key that does. Any index or sum that the
  compiler can't prove safe is checked as the game runs.

Nothing checks the pictures, or any colors but those of the messages, the trip line's simmer and a
few warnings.

## The code
NOTES.md has the rules that must always hold, and the finer rules that this page leaves out. All of
these files are in src/.

| Files | What they hold |
|-|-|
| stack, woodpile, hearth | These are the fire, the spare fuel, and the pot with its forecast. |
| night, clock | `Night.act` applies each of the player's actions, and clock tells the time. |
| village, scripts, schedule | These are the map, the words of the errands and stories, and their hours. |
| trip, morning | These work out a trip, and the cakes and the record. |
| app | This knows which screen you're on, turns keys into actions, undoes them and keeps the message. |
| view, paint, and each name that ends in _view | These draw the screen, and view puts the parts together. |
| main | This reads the command line, takes over the terminal and prints the record. |
| night_spec, trip_spec, app_spec, trip_proofs | These hold the terms and lemmas that claims use. The terms repeat the rules on purpose, so don't merge them with the code. |

A file's tests are beside it, in the .tests file of the same name, or at its end if they're few.
undoing.tests, messages.tests and going.tests (for `g`) follow one feature across the screens, and
player.tests has the scripted player. The tests share sketch.tests and the three files whose names
end in _helpers. test/run.stet plays the built game on a real terminal.
