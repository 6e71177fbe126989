# Notes

## Open questions
- Does a rolling boil cook the cakes? SPEC.md counts "only simmering turns", so here it doesn't. A
  fire that's too hot stops the simmer just as one that's too cool does.
- Is the night lost once the simmer stops? SPEC.md says that the pot "must simmer until dawn", but
  also counts turns. Here the night goes on, and the cakes are judged by the turns that simmered.

## Rules that must always hold
1. A piece of fuel catches when its neighbors in the stack have given it enough heat, and never
   otherwise.
2. If nobody touches the fire or the pot, the simmer stops exactly when the forecast said.
3. Every simmering turn counts toward the cakes, and no other turn does.
4. I can't tend the fire unless I'm at home, and it burns one turn for each turn that I spend,
   wherever I am.
5. Stacking fuel and taking it back never loses a piece or makes one.
6. The morning's record has what I did, where and when I did it, and nothing else.
7. Every night can be won: the cakes can be cooked through, and no call is out of reach.
