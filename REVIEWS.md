# Reviews

## 2027-01-07, at c3b966f
One small bug, in a message. Nothing wrong was found in the fire, the forecast, the trips, undoing
or the morning's record.

### Bug: "no call left to do" stays on the screen after a call is added
- **Input:** `tmp/main --night 4`. Close the help, and press `g` `p` `Enter`. In ordinary play, it
  follows from one `g` too many at the end of a trip, and then planning the next.
- **Right answer:** once the couplet is in the trip, the screen no longer says that there's no call
  left to do. NOTES.md gives that message for being "at home with no call left to do". She now has
  one, and `g` would spend a turn on it.
- **What it did:** it showed these two rows together. They were still there back at the fire, after
  `p` `3` `2` `→` `3` `2`, with only the trip line's ending changed. The night itself is right.

      ─ Trip 17 turns, home 21:25: loses 5 ─────
       You're home, with no call left to do.

### For the owner to decide
These were seen, and no rule forbids them. Each starts night 4 with the help closed.
- **A stray `Space` makes a slip permanent.** Wait twice, and press `←` `x` `x` `Space` `u`. It says
  "Nothing to undo.", and the forecast is 3 turns where it would have been 9. This is the open
  question in NOTES.md.
- **`n` in the morning discards the record without asking,** and `r` starts afresh in the same way.
  Wait until dawn, and press `n` `q`: nothing is printed. Only the night that she quits on is.
- **The way home counts turns after dawn.** Wait until 05:20, and press `Tab` `→` `→` `↓` `→` `→` `→`
  `↓`. At 05:55 it says "Home is 7 turns away: 7 too many!", though one turn is left, and being away
  at dawn costs nothing. The trip line stops counting at dawn.

### What was tried
- The built game, on a terminal, against a separate model of the rules: 246 whole nights and about
  108,000 keys, some random and some from a player who keeps the fire going. After each key, the
  counts, the forecast, each piece's "in 3", the look ahead, the woodpile and its "if laid here", the
  list's places and distances, the trip page, the trip line and the record all agreed, wherever they
  were shown. All five grades of cake came up. Messages and colors weren't compared.
- Doing things twice and taking them back: 2,001 changes all undone, undoing after a resize, calls
  added and removed along the way, and keys typed straight after `q`.
- Windows from 0 by 0 to 500 by 200, pasted text, the mouse, Ctrl-C, SIGTERM, SIGHUP and a closed
  terminal. Input and output that aren't a terminal. Nights 0 and 4294967295, and `n` after that.
- What README.md calls proved, against the claims. In a scratch copy, `g` was made to take two turns
  and to empty the trip, and the claims about the keys and about going were all still proved. So
  those parts of `g`'s rule are only tested.
