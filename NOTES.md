# Notes

## Open questions
- Does a rolling boil cook the cakes? SPEC.md counts "only simmering turns", so here it doesn't. A
  fire that's too hot stops the simmer just as one that's too cool does.
- Is the night lost once the simmer stops? SPEC.md says that the pot "must simmer until dawn", but
  also counts turns. Here the night goes on, and the cakes are judged by the turns that simmered.
- Should "a record of her visits" list every stop? Here an errand has one line, for where it began,
  so the calf's errand is listed at the buffalo shed, and her stop at Bà Nụ's isn't.
- Should "0 to spare" leave time to keep the simmer going? Here she gets home just as it stops. Water
  or new fuel takes at least a turn, so she loses that turn, and a dry pot may scorch in it.
- Should `q` ask first once she has stacked fuel? Here it only asks after the first turn is spent.

## Rules that must always hold
1. A piece of fuel catches when its neighbors in the stack have given it enough heat, and never
   otherwise.
2. If nobody touches the fire or the pot, the simmer stops exactly when the forecast said.
3. Every simmering turn counts toward the cakes, and no other turn does.
4. I can't tend the fire unless I'm at home, and it burns one turn for each turn that I spend,
   wherever I am.
5. Stacking fuel and taking it back never loses a piece or makes one.
6. The morning's record has what I did, where and when I did it, and nothing else.
7. Every night can be won: the cakes can be cooked through, and no call is out of reach.

## Other rules
- A night is 120 turns of five minutes, from 20:00 to 06:00. It isn't saved.
- The stack is seven piles, each up to three pieces high. When a piece burns away, those above drop.
- Heat reaches the pieces beside, above and below. A piece that gets none for a turn goes cold.
- Straw needs 2 heat to catch, and gives 4 for 2 turns. Husks need 6, and give 2 for 6 turns. A log
  needs 20, and gives 3 for 6 turns.
- The pot simmers at 3 to 10 heat in all. A full pot has 32 measures of water. Simmering uses one a
  turn, and boiling over uses three. A dry pot scorches at 3 heat or more.
- A piece is laid cold, even if it was warm when it was taken back. The tongs move a piece with its
  warmth or its turns left. Nothing that's alight can go back on the woodpile.
- Stacking is free. Topping up and fetching an ember each take a turn, and take effect as it ends.
- An ember can only be fetched when nothing is alight. It gives 2 heat for 3 turns.
- The cakes are cooked through at 108 simmering turns, hard at the heart from 90, half cooked from
  54, and otherwise raw. Six scorching turns in the night burn them, whatever else happened.
- There are eight errands and five stories. Each is open for 28 turns, at a time that depends on the
  night's number, apart from the bell, which is open from 23:55 until 00:25.
- She can leave an errand or a story, and take it up again while it's open. An errand's gift goes
  straight to the woodpile at its last step.
- The record lists each errand or story that she began, with the time and place of its first step.
  It's printed again if she quits in the morning.
- Dawn ends the night wherever she is, and being away from home then costs nothing.
- In a window that's smaller than 80 by 24, the only keys that work are those for quitting.
- Shift-Tab, and keys held with Ctrl or Alt, don't count as "any key" on the help or at a question.
