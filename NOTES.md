# Notes

## Rules that must always hold
1. A piece of fuel catches when its neighbors in the stack have given it enough heat, and never
   otherwise.
2. If nobody touches the fire or the pot, the simmer stops exactly when the forecast said.
3. Every simmering turn counts toward the cakes, and no other turn does.
4. I can't tend the fire unless I'm at home, and it burns one turn for each turn that I spend,
   wherever I am.
5. Stacking fuel and taking it back never loses a piece or makes one.
6. The morning's record has what I did, where and when I did it, and nothing else.
7. Every night can be won: the cakes can be cooked through, and no call is out of reach.
8. If I press only `g`, the trip comes true: each call that isn't too late is done when shown, and
   I'm home when shown, with just the spare, lost and scorching turns shown. If I then top up at
   once, unless it's dawn, the cakes are burnt by then just when the trip line said "burnt!".
9. Planning never changes the night, and `g` does only what one of the other keys could have done.
10. If I change the stack and press `u` straight away, the night is exactly as it was before the
    change. `u` never spends a turn, and never changes which calls are in my trip.
11. A reply never stays beside a pile, a call, a trip or a screen that it wasn't about.

## Other rules
These are the ones that neither SPEC.md nor README.md gives.

The night:
- The night goes on when the simmer stops, for any reason. Dawn ends it wherever she is, and being
  away from home then costs nothing.
- Each call is open for 28 turns, at a time that depends on the night's number, apart from the bell,
  which is open from 23:55 until 00:25. She can leave one, and take it up again while it's open.
- The record is printed if she quits in the morning, for that night only.

The top rows:
- Once the pot has scorched, they count those turns, as in "Scorched 2/6".
- With "0 to spare" she gets home just as the simmer stops, with no turn left to keep it going. With
  0 to 3 to spare they say "Hurry!", and the trip line's spare has the same color. On that line, 4
  or more and "enough for the night" are green.
- If home is more turns away than the night has left, they give its true distance and "out at dawn",
  in no warning color, whatever the fire is doing. Home just at dawn is in time.

Keys:
- `q` asks first only once a turn has been spent, even if she has stacked fuel. In the morning, no
  key asks first.
- In a window that's smaller than 80 by 24, the only keys that work are those for quitting.
- Shift-Tab, and keys held with Ctrl or Alt, don't count as "any key" on the help or at a question.
- `u` says "Undone.", and ends a look ahead. With nothing to undo, as when a night begins or she's
  away from home, it says "Nothing to undo." and changes nothing else, not even the look ahead.

Trips:
- The trip page lists every call that's neither finished nor closed, in the order that they open.
  Each night starts with an empty trip.
- The page opens with its first call picked. The pick stops at each end, and stays on its call as
  others close. If that call closes, the first is picked.
- A trip starts now, where she stands. Ties between its walks go as for `h`, and if she's early, she
  waits at the call's place.
- A call that becomes too late keeps its place and its number in the trip, though it's skipped. A
  call leaves the trip when it's finished, by any key, or closes.
- A call in the trip shows when its last step ends, and any other shows the whole trip's turns if it
  were added. Both add the turns that she'd wait for that call, or say "too late" instead.
- The trip line shows while the trip has a call. The spare is the forecast less the trip's turns, or
  "enough for the night" if the simmer lasts until dawn. If the forecast is shorter than the trip,
  "loses" counts the trip's turns that won't simmer, and the simmer may resume meanwhile.
- The line then adds the trip's own scorching turns, any "burnt!", and the number of calls that are
  too late. It says "burnt!" even if the cakes are burnt already.
- A trip that dawn would cut short is counted only until then, on the page too, and says "out at
  dawn". One that ends just at dawn says "home 06:00".
- At home with no call left to do, `g` says so. Whether or not it spends a turn, it then shows the
  lanes, or the fire if she's home.
- The lists beside the fire and the lanes have the trip's calls first, numbered, then those that she
  could still finish by going straight there, then the rest. The last two are in opening order.

Messages:
- The replies are the refusals, "Undone.", "Nothing to undo." and "You're home, with no call left to
  do." The help, looking ahead and keys that do nothing leave a reply there.
- Any other message is news, which goes when a turn is spent.
- A key's own message takes the place of the last one, which doesn't come back.
