# Reviews

## 2027-01-07, at c3b966f
One small bug, in a message. Nothing wrong was found in the fire, the forecast, the trips, undoing
or the morning's record.

### Bug: "no call left to do" stays on the screen after a call is added
- **Input:** `tmp/main --night 4`. Close the help, and press `g` `p` `Enter`. In ordinary play, it
  follows from one `g` too many at the end of a trip, and then planning the next.
- **Right answer:** once the couplet is in the trip, the screen no longer says that there's no call
  left to do. NOTES.md gives that message for being "at home with no call left to do". She now has
  one, and `g` would spend a turn on it.
- **What it did:** it showed these two rows together. They were still there back at the fire, after
  `p` `3` `2` `→` `3` `2`, with only the trip line's ending changed. The night itself is right.

      ─ Trip 17 turns, home 21:25: loses 5 ─────
       You're home, with no call left to do.

### For the owner to decide
These were seen, and no rule forbids them. Each starts night 4 with the help closed.
- **A stray `Space` makes a slip permanent.** Wait twice, and press `←` `x` `x` `Space` `u`. It says
  "Nothing to undo.", and the forecast is 3 turns where it would have been 9. This is the open
  question in NOTES.md.
- **`n` in the morning discards the record without asking,** and `r` starts afresh in the same way.
  Wait until dawn, and press `n` `q`: nothing is printed. Only the night that she quits on is.
- **The way home counts turns after dawn.** Wait until 05:20, and press `Tab` `→` `→` `↓` `→` `→` `→`
  `↓`. At 05:55 it says "Home is 7 turns away: 7 too many!", though one turn is left, and being away
  at dawn costs nothing. The trip line stops counting at dawn.

### What was tried
- The built game, on a terminal, against a separate model of the rules: 246 whole nights and about
  108,000 keys, some random and some from a player who keeps the fire going. After each key, the
  counts, the forecast, each piece's "in 3", the look ahead, the woodpile and its "if laid here", the
  list's places and distances, the trip page, the trip line and the record all agreed, wherever they
  were shown. All five grades of cake came up. Messages and colors weren't compared.
- Doing things twice and taking them back: 2,001 changes all undone, undoing after a resize, calls
  added and removed along the way, and keys typed straight after `q`.
- Windows from 0 by 0 to 500 by 200, pasted text, the mouse, Ctrl-C, SIGTERM, SIGHUP and a closed
  terminal. Input and output that aren't a terminal. Nights 0 and 4294967295, and `n` after that.
- What README.md calls proved, against the claims. In a scratch copy, `g` was made to take two turns
  and to empty the trip, and the claims about the keys and about going were all still proved. So
  those parts of `g`'s rule are only tested.

## 2027-01-07, at 5062dfe
No new bug. This review looked where the one above didn't: at the messages, the colors, the pictures,
the help's advice and odd terminals. The code hasn't changed, and the bug above is still there.

### For the owner to decide
These were seen, and no rule forbids them. Each starts night 4 with the help closed.
- **A trip can doom the cakes without saying "burnt!".** Press `3` `2` `→` `3` `2` `→` `3` `2` `→`
  `3` `2` `1` `→` `3` `2` `2`, wait three times, and add the Kitchen Gods and then the ferry. The line
  is "Trip 26 turns, home 22:25: loses 9, scorches 5". After `g` 26 times she's home at "Scorched
  5/6", with a dry pot over a burning log, and nothing can save the cakes. Even `w` makes it 6/6,
  since the water only goes in as its turn ends, and the morning says "Burnt to the pot". The line is
  true of the trip's own turns, but a player would take it that she can get back in time. The help
  doesn't say that topping up comes too late for its own turn.
- **"0 to spare" is green on the trip line, though it can cost her the fire.** Press `3` `2` `→` `3`
  `2`, wait three times, add the couplet, and press `g` 17 times. The fire is out when she gets home.
  An ember and straw lose two more turns, of the 12 that a night can spare. NOTES.md names this gap.
  The top rows say "Hurry!" at 3 or fewer to spare, but only once she has left.
- **A refusal stays on the screen when the pick moves, and then seems to be about the new pick.**
  After `3` `2` `3` `3` `→`, it says "There's no room for more there" with an empty pile picked. After
  `p` `↓` `Enter` `↓` `Enter` `↑` `↑` `Enter` `↓`, it says "That call would close before you could
  finish it." with a call picked that's "done 21:00". Whoever fixes the bug above might look at these.

### What was tried
- The built game, on a terminal, against a new model: 85 whole nights and about 51,000 keys, from
  random to careful. After each key, it compared the message and its color, each bar of the heat
  chart, the way home, the pot's water and steam, the pieces, the map's marks, the choices at a place,
  the "+6 more", and the colors of the warnings and of calls that are too late. At dawn it compared
  the record's wording and colors. All agreed, and all 50 lines of the errands and stories came up.
- None of those nights boiled dry or had three choices at one place, so those were played on purpose
  against the same model, as was looking as far ahead as it goes.
- The advice. Grandmother's pattern across the whole yard simmers for 30 turns, and an ember with
  straw restarts a dead fire, as the help says.
- Ctrl-Z, with `bg`, a resize and `fg`, and again at the question about quitting. The night and its
  undoing were kept. Ctrl-C in the morning printed the record, and put the terminal back.
- `NO_COLOR`, `TERM` as linux, vt100 and dumb, and `LANG=C`. The keypad's Enter, the other code for an
  arrow, Delete, Esc, F1, control keys, capitals and a Vietnamese letter. Bad command lines.
- Long sessions. After 300 nights in a row it held 3 MB, and when idle it used under 1% of a core.
  Keys slow as changes pile up to be undone, but took only about 6 ms each at 50,000.
