# Keep the Pot Boiling

A game for the terminal. It's the night before Tết, and the pot of sticky rice cakes is yours to
mind. Stack straw, husks and logs so that they catch in sequence, top up the water, and go out to
help the neighbors and hear their stories for as long as the simmer will last. Morning brings the
cakes and a record of your visits.

    stet build
    tmp/main               # a night picked at random
    tmp/main --night 4     # the same calls at the same times, whenever it's played

It needs a terminal of at least 80 by 24. Time only passes when you spend a turn.

| Where | Keys |
|-|-|
| At the fire | `←` `→` pick a pile. `1` `2` `3` lay straw, husks or a log, and `x` takes one back. `,` `.` move the top piece with the tongs. `u` undoes those changes, one at a time, back to the last turn that you spent. `↑` `↓` look ahead. `w` tops up the water, and `e` fetches an ember for a dead fire. |
| In the lanes | The arrows walk, and `h` takes a step toward home. `Enter` helps or listens, and a digit picks another call at the same place. |
| On the trip page | `↑` `↓` pick a call. `Enter` adds it to the end of the trip, or removes it. `p` or `Tab` goes back. |
| Anywhere, until dawn | `Tab` switches between the fire and the lanes. `p` opens the trip page, and `g` spends a turn on the trip, or on a step toward home if no call is left to do. `Space` waits, `?` explains and `q` quits. |
| In the morning | `n` starts the next night, `r` plays this one again and `q` quits. |

For a first fire, press a key to close the help, and then `3` `2` `→` `3` `2`. The forecast goes from
12 turns to 20.

For a first trip, on night 4, go on with `p` and `Enter`. The trip line follows every key, so you can
build the fire to fit it. Then press `g` until you're home.

    Trip 17 turns, home 21:25: 3 to spare

## What's proved
These proofs cover the game's rules. That the screen shows them truly, and that each key does the
right action just once, is only tested. The rules about undoing and messages, and that planning
doesn't change the night, are proved of the keys themselves.

The fire and the pot:
- In each turn, a piece catches exactly when the heat from its neighbors, added to what it has
  gathered without going cold, reaches what it needs: 2 for straw, 6 for husks and 20 for a log.
  A dead fire never restarts by itself.
- A burning piece or an ember has one turn less after each turn, and is gone after its last. All the
  heat that the pot gets is gone from the stack.
- The pot simmers when it has water and 3 to 10 heat, and that uses one measure. With more heat it
  boils over, and uses three, or all that's left. It scorches just when it's dry at 3 heat or more.
- If nobody touches the hearth, the pot simmers for every turn of the forecast, and not in the next.

What she does:
- Each turn that she spends burns the fire for exactly one turn. Waiting, walking and visiting don't
  touch it otherwise. Topping up and fetching an ember take effect as their turn ends.
- The count toward cooking goes up by one in each simmering turn, and at no other time. So does the
  count toward burning, in each scorching turn.
- Laying, moving and taking back fuel take no time, and leave the water and the other pieces alone.
  They never lose a piece or make one, alight or not. A piece is laid cold, and the tongs change
  neither its warmth nor its turns left.
- Apart from an errand's gift or an ember, nothing adds to the heat that's left in the yard. A gift
  comes with the errand's last step, and is just what that errand offers.
- The fire can't be tended away from home, and she moves by at most one spot in a turn.
- Before dawn, she can always wait, and can do any chore at home that has the fuel or the room that
  it needs. But only unlit fuel can be taken back, and only a dead fire gets an ember. She can help
  or listen just when the call is open and she's at its next step. A refusal changes nothing.

Trips:
- The times worked out for a trip are those of taking each call's remaining steps in order, by
  shortest walks, waiting where she's early, and then walking home. A call is skipped just when its
  last step couldn't be taken before it closes, and the trip's turns are counted until dawn.
- A call is added at the end, and is refused just when it would be too late. Removing one leaves the
  rest in order. Dropping those that are finished or closed changes none of the trip's times.
- Given how many turns she'll be away, the spare, lost and scorching turns are exact if nobody
  touches the hearth. So is the verdict "enough for the night".
- Given those turns, if she leaves the hearth alone until she's home, and then tops up at once unless
  it's dawn, the cakes are burnt by then just when the verdict was "burnt!".
- `p` doesn't change the night, and nor does any key on the trip page but `Space` and `g`.
- Going on with the trip spends exactly one turn, and doesn't tend the hearth. If she's home with no
  call left to do, it leaves the night as it is.
- Going on keeps to the trip's times. Each call is finished just when it was due, or is still due
  then, or is still skipped, and she's due home when she was before.
- Those last two rules rest on three things that are only tested: that `g` goes on just once, that
  the trip keeps its remaining calls afterward, and that it holds only this night's calls, each once.

Undoing:
- If she lays, takes back or moves a piece and then presses `u`, the night and the picked pile are
  exactly as they were before.
- At the fire, each `u` goes back one more change, however many there are. With none left, it changes
  only the message. Spending a turn leaves nothing to undo, and no other key loses a change.
- `u` never changes the trip, the time, where she is, the water, the cakes or the record. It never
  loses or makes an unlit piece, leaves the yard with just as much heat to give, and can't touch the
  fire while she's away.
- In the lanes, on the trip page and in the morning, `u` changes nothing.

Messages, until dawn:
- A reply, such as a refusal, goes when a key spends a turn, changes the stack or the trip, moves a
  pick or switches screens. The only replies that such a key can bring are "Undone.", from a `u` that
  undid a change, and "You're home, with no call left to do.", from a `g` when that's so.
- Until then, a reply only gives way to another. Any other message stays until a turn is spent or a
  reply takes its place. A key that takes no time can bring no message but a reply.
- These rest on two things that are only tested: which row of the trip page is picked, and for `g`,
  that the trip holds only this night's calls, each once.

The morning:
- The log of visits gains an entry just when she helps or listens, with the true time and place.
- The record has one entry for each errand or story in that log, and no other. The entry holds her
  first visit, and the number of steps that she took. They're in the order that she began them.
- Six scorching turns burn the cakes. Otherwise they're cooked through from 108 simmering turns,
  hard at the heart from 90, half cooked from 54, and raw below that.

Waiting, walking, visiting and tending the hearth can't panic (stop with an internal error), short of
a woodpile of 2^56 pieces. That isn't proved of planning, finding the trip's next move, undoing or
drawing, and the rules above say nothing of a key that panics. Any index or sum that the compiler
can't prove safe is checked as the game runs.

## What's only tested
- That each key does its one action, and changes the night in no other way, and never unseen.
- What's drawn or printed, including each piece's "in 3", the forecast as it's shown, the list of
  calls, the record's wording and totals, and that nothing runs off the screen. Nothing checks the
  pictures, or any colors but those of the trip line's simmer, "Hurry!", the way home's "out at dawn"
  and a call that's too late to finish.
- What the top rows say about the way home.
- That a whole trip comes true as it's shown on the page and in the trip line, if she presses only
  `g`. Also the turns that she'd wait, the order of the lists, that ties between walks go as for `h`,
  and that one of the other keys could have done what `g` does.
- What `u` says, and that undoing ends a look ahead.
- That a key's own message is shown, and that a key with none doesn't swap one reply for another.
- The fire, the woodpile and the counts that a night begins with, and that `n` and `r` begin one with
  nothing to undo.
- Where the map's lanes and places are, and the hours of the calls.
- Which reason a refusal gives.
- That every night can be won. A scripted player answers each call, at each time that it can open,
  and still cooks the cakes through.

## The code
In src/, the rules are in stack (the fire), hearth (the pot and the forecast), night (the player's
actions), trip, village, schedule and morning. trip_spec and trip_proofs hold the terms and the lemmas
for trip's claims. The errands and stories are in scripts. app turns keys into actions and undoes them,
and says how long a message stays. app_spec holds the terms for its claims. The files whose names end
in view draw the screen.
