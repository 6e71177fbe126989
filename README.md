# Keep the Pot Boiling

A game for the terminal. It's the night before Tết, and the pot of sticky rice cakes is yours to
mind. Stack straw, husks and logs so that they catch in sequence, top up the water, and go out to
help the neighbors and hear their stories for as long as the simmer will last. Morning brings the
cakes and a record of your visits.

    stet build
    tmp/main               # a night picked at random
    tmp/main --night 4     # the same calls at the same times, whenever it's played

It needs a terminal of at least 80 by 24. Time only passes when you spend a turn.

| Where | Keys |
|-|-|
| At the fire | `←` `→` pick a pile. `1` `2` `3` lay straw, husks or a log, and `x` takes one back. `,` `.` move the top piece with the tongs. `↑` `↓` look ahead. `w` tops up the water, and `e` fetches an ember for a dead fire. |
| In the lanes | The arrows walk, and `h` takes a step toward home. `Enter` helps or listens, and a digit picks another call at the same place. |
| Anywhere | `Tab` switches between the fire and the lanes. `Space` waits, `?` explains and `q` quits. |

For a first fire, press a key to close the help, and then `3` `2` `→` `3` `2`. The forecast goes from
12 turns to 20.

## What's proved
- In each turn, a piece catches exactly when the heat from its neighbors, added to what it has
  gathered without going cold, reaches what it needs. A dead fire never restarts by itself.
- If nobody touches the hearth, the pot simmers for every turn of the forecast, and not in the next.
  Waiting, walking and visiting each burn the fire for exactly one turn, and don't touch it.
- The count toward cooking goes up by one in each simmering turn, and at no other time.
- The fire can't be tended away from home, and she moves only by one stretch of lane in a turn.
- Laying, moving and taking back fuel take no time, and neither lose an unlit piece nor make one.
- The log of visits gains an entry only when she helps or listens while that call is open, and the
  entry has the true time and place.

## What's only tested
- The keys and all that's drawn, including each piece's "in 3" and the forecast as it's shown.
- The map and its distances, the order of an errand's steps, and the size of its gift.
- Turning the log of visits into the morning's record.
- That every night can be won. A scripted player answers each call, at each time that it can open,
  and still cooks the cakes through.

## The code
In src/, the rules are in stack (the fire), hearth (the pot and the forecast), night (the player's
actions), village, schedule and morning. The errands and stories are in scripts. app turns keys into
actions, and the files whose names end in view draw the screen.
