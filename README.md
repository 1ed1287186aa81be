# Back in the Tent Bag

A folding puzzle for the terminal. SPEC.md describes it.
