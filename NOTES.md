# Notes

## Open questions about the spec
- **Squares or hexes?** The spec only says "cell". Cells are hexes, so every step is as long as any other, and a veer is one side to the left or right.
- **Does a journey outlast a sitting?** The spec doesn't say. A table rarely crosses a wilderness in one evening, so it's saved as it goes.
- **May the players' map start with places they've heard of?** The spec says "only what the party observed", so it starts blank.

## Rules that must always hold
1. The players never see or read anything that their party didn't observe.
2. What the party observed is placed where they believe they were, and nothing tells them that they've veered.
3. There's an encounter when two groups really come to be in the same cell, and at no other time.
4. Undo puts everything back, dice included, so the same order then has the same outcome.
5. Time and supplies add up: each step costs what my tables say, and nobody eats food that isn't there.
6. Quitting doesn't lose or change my journey.
