# Notes

## Open questions about the spec
- **Squares or hexes?** The spec only says "cell". Cells are hexes, so every step is as long as any other, and a veer is one side to the left or right.
- **Does a journey outlast a sitting?** The spec doesn't say. A table rarely crosses a wilderness in one evening, so it's saved as it goes.
- **May the players' map start with places they've heard of?** The spec says "only what the party observed", so it starts blank.
- **Should a lost party notice that a landmark isn't where they drew it?** The spec has them "veer without knowing it", so their map shows it only where they drew it. The game master can tell them where they are.
- **Should undo in the players' view take back the game master's own steps?** It does, as in hers. If that step removed a group that's out of sight, they see "Undone." and no change, so they can tell that she did something, though not what, and the group is back without a word to her. The other way is to refuse it there, which tells them as much.
- **Should a blocked march hide a veer?** A party that veers into water draws water where it meant to go, even over land that it had seen, and a group in sight shifts round by one side of a hex. Sharp players can tell from either that they've veered. The other way is for a blocked march to change only blank cells, and not to start a veer.
- **Should a place that they drew wrong mislead them after they've been told where they are?** It does: on entering it they take up the old mistake, and write "We aren't where we thought we were." The other way is to move the place on their map.
- **Does a group that keeps pace with the party meet it again in each cell?** It does, which suits a wolf at their heels and not a cart that they escort. The other way is the rule for two groups, which only meet after being apart.

## Rules that must always hold
1. The players never see or read anything that their party didn't observe.
2. What the party observed is placed where they believe they were, and nothing tells them that they've veered.
3. There's an encounter when two groups really come to be in the same cell, and at no other time.
4. Undo puts everything back, dice included, so the same order then has the same outcome.
5. Time and supplies add up: each step costs what my tables say, and nobody eats food that isn't there.
6. Quitting doesn't lose or change my journey.

## Other rules
Time and supplies
- A journey starts at dawn on day 1. The party eats at dusk, whatever it's doing.
- A march takes the hours of the terrain that it really enters, plus what the weather and shortages add as it starts. The party is in its old cell until the last hour is up.
- Marching at impassable terrain or off the map takes an hour and goes nowhere. The party charts what stopped it.
- A shortage slows the party until its next full meal. Nobody starves or tires: that's for the game master to rule on.
- A roll below 0 counts as 0.
- Telling the party where it is, changing a supply and removing a group take no time. Each is a step that can be undone.

Getting lost
- A march rolls d100 against the `lost` of the terrain that it leaves, plus the weather's and the night's. On terrain with no `lost`, nobody rolls and a veer ends.
- A veer turns the party's sense of direction by one side of a hex, for what it sees as well as where it walks.
- A veer also ends with a camp that lasts until dawn, on entering a landmark or a site, or when they're told where they are. That alone doesn't mend their reckoning.
- On entering a place that's on their map, they believe that they're where they drew it, even if they drew it wrong.

Seeing
- They see as far as the lower of the terrain's and the weather's `sight`, and only their own cell from dusk to dawn. Nothing blocks a line of sight.
- A distant view only fills blanks on their map. They redraw the cell that they're in, and all that's in sight from reaching a known place, or being told where they are, until their next march ends.
- The diary notes a group as it comes into sight, or is in sight at the start, unless one with the same looks already was.
- The players' positions are counted from where they set out, in rows north or south and cells east or west, so they say nothing of the true map.

Groups
- In each hour the party moves first, and then each group in its table's order, so it always meets a group that comes head on.
- An encounter interrupts a march, a camp or a forage. The same order then finishes it. Another that takes time drops it, as does telling them where they are.
- A group halts for its pace after an encounter, and a hunter leaves off hunting for a day. Staying together in one cell isn't a new encounter.
- A group's `terrain` may include what's impassable to the party. A route is the shortest way between its stops, in cells, and back to the start.
- Two groups meet each other if they begin an hour apart, and end it in one cell or pass head on. That gets a line in the game master's log, and nothing else happens.

The screen
- If the supplies don't all fit, the last of them are left off, so that the position, who's there and the log still show. An export has them all.

Files
- A number in the map or tables is at most 1,000,000. A symbol is one narrow character other than `#`, `[` and `@`.
- The program always opens in the game master's view.
- A new journey is refused in a folder that has one, and only one terminal can have a journey open.
- Steps are saved within a fifth of a second, and on leaving. If that fails, play goes on under a warning, and leaving unsaved exits with 1.
- An open journey follows its folder if that's renamed, and is never saved over another. If the folder is deleted, making it again rescues the journey. Links inside it aren't followed.
- A saved journey is its files, seed and orders, played again. So a change to any rule, or to the order of the rolls, changes the past of saved journeys.
- An export replaces the earlier one, and undo doesn't change it.
