# Notes

## Open questions
None.

## Rules that must always hold
1. A piece of fuel catches when its neighbors in the stack have given it enough heat, and never
   otherwise.
2. If nobody touches the fire or the pot, the simmer stops exactly when the forecast said.
3. Every simmering turn counts toward the cakes, and no other turn does.
4. I can't tend the fire unless I'm at home, and it burns one turn for each turn that I spend,
   wherever I am.
5. Stacking fuel and taking it back never loses a piece or makes one.
6. The morning's record has what I did, where and when I did it, and nothing else.
7. Every night can be won: the cakes can be cooked through, and no call is out of reach.
8. If I press only `g`, the trip comes true: each call that isn't too late is done when shown, and
   I'm home when shown, with just the spare, lost and scorching turns shown.
9. Planning never changes the night, and `g` does only what one of the old keys could have done.
10. If I change the stack and press `u` straight away, the night is exactly as it was before the
    change.
11. `u` never spends a turn, and never changes which calls are in my trip.
12. If I press only `g` to the trip's end, and then top up at once unless it's dawn, the cakes are
    burnt by then just when the trip line said "burnt!".
13. A reply never stays beside a pile, a call, a trip or a screen that it wasn't about.

## Other rules
- A night is 120 turns of five minutes, from 20:00 to 06:00. It isn't saved.
- The stack is seven piles, each up to three pieces high. When a piece burns away, those above drop.
- Heat reaches the pieces beside, above and below. A piece that gets none for a turn goes cold.
- Straw needs 2 heat to catch, and gives 4 for 2 turns. Husks need 6, and give 2 for 6 turns. A log
  needs 20, and gives 3 for 6 turns.
- The pot simmers at 3 to 10 heat in all. A full pot has 32 measures of water. Simmering uses one a
  turn, and boiling over uses three. A dry pot scorches at 3 heat or more.
- Boiling over doesn't cook the cakes. The night goes on when the simmer stops, for any reason.
- With "0 to spare" she gets home just as the simmer stops, with no turn left to keep it going.
- A piece is laid cold, even if it was warm when it was taken back. The tongs move a piece with its
  warmth or its turns left. Nothing that's alight can go back on the woodpile.
- Stacking is free. Topping up and fetching an ember each take a turn, and take effect as it ends.
  So the turn spent topping up can still scorch.
- An ember can only be fetched when nothing is alight. It gives 2 heat for 3 turns.
- The cakes are cooked through at 108 simmering turns, hard at the heart from 90, half cooked from
  54, and otherwise raw. Six scorching turns in the night burn them, whatever else happened.
- Once the pot has scorched, the top rows count those turns, as in "Scorched 2/6".
- There are eight errands and five stories. Each is open for 28 turns, at a time that depends on the
  night's number, apart from the bell, which is open from 23:55 until 00:25.
- She can leave an errand or a story, and take it up again while it's open. An errand's gift goes
  straight to the woodpile at its last step.
- The record has one line for each errand or story that she began, with the time and place of its
  first step. It's printed again if she quits in the morning.
- In the morning, `n` and `r` don't ask first, and only the night that she quits on is printed.
- Dawn ends the night wherever she is, and being away from home then costs nothing.
- If home is more turns away than the night has left, the top rows give its true distance and
  "out at dawn", in no warning color, whatever the fire is doing. Home just at dawn is in time.
- `q` asks first only once a turn has been spent, even if she has stacked fuel.
- In a window that's smaller than 80 by 24, the only keys that work are those for quitting.
- Shift-Tab, and keys held with Ctrl or Alt, don't count as "any key" on the help or at a question.

Trips:
- The trip page lists every call that's neither finished nor closed, in the order that they open.
  Planning takes no time, and works anywhere. Each night starts with an empty trip.
- The page opens with its first call picked. The pick stops at each end, and stays on its call as
  others close. If that call closes, the first is picked.
- A trip starts now, where she stands. She takes each call's remaining steps in order, by shortest
  walks with ties as for `h`, and then walks home. If she's early, she waits at the call's place.
- A call is too late if its last step couldn't be taken before it closes, and then can't be added.
  One that becomes too late keeps its place and its number in the trip, but is skipped.
- A call leaves the trip when it's finished, by any key, or closes.
- A call in the trip shows when its last step ends, and any other shows the whole trip's turns if it
  were added. Both add the turns that she'd wait for that call, or say "too late" instead.
- The trip line shows while the trip has a call. The spare is the forecast less the trip's turns, or
  "enough for the night" if the simmer lasts until dawn. If the forecast is shorter than the trip,
  "loses" counts the trip's turns that won't simmer, and the simmer may resume meanwhile.
- On the trip line, 0 to 3 to spare has the color of "Hurry!" in the top rows. 4 or more, and
  "enough for the night", are green.
- The line then adds the trip's own scorching turns, any "burnt!", and the number of calls that are
  too late. It says "burnt!" if the night's total would be six or more, even if it is already, or if
  the trip would end before dawn with the total at five and the pot scorching.
- A trip that dawn would cut short is counted only until then, on the page too, and says "out at
  dawn". One that ends just at dawn says "home 06:00".
- `g` spends one turn on the trip's next walk, wait or step, or else on a step toward home. At home
  with no call left to do, it says so and spends nothing. Either way it then shows the lanes, or the
  fire if she's home.
- The lists beside the fire and the lanes have the trip's calls first, numbered, then those that she
  could still finish by going straight there, then the rest. The last two are in opening order.

Undoing:
- A change is a piece laid, taken back or moved with the tongs. At the fire, `u` puts the stack, the
  woodpile and the picked pile back as they were before the last change, warmth and all, and says
  "Undone." Each further `u` undoes the change before, with no limit. There's no redo.
- Spending a turn, in any way and even over a dead fire, leaves nothing to undo. So topping up and
  fetching an ember can't be undone. Keys that are refused, or that neither spend a turn nor make a
  change, don't affect it.
- With nothing to undo, as when a night begins or she's away from home, `u` says "Nothing to undo."
  and changes nothing else, not even how far she's looking ahead. Undoing a change ends the look.
- `u` does nothing in the lanes, on the trip page or in the morning.

Messages:
- A reply is a refusal, "Undone.", "Nothing to undo." or "You're home, with no call left to do." It
  goes when a later key changes the stack or the trip, moves the pick to another pile or call, or
  switches between the fire, the lanes and the trip page. If that key has a message of its own, that
  shows instead. The help, looking ahead and keys that do nothing leave a reply there.
- Any other message stays until a turn is spent or a reply takes its place, and doesn't come back.
