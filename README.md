# Keep the Pot Boiling

A game for the terminal, written in Stet. SPEC.md describes it.

    stet build && tmp/main
