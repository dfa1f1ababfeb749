# Notes

## Open questions about the spec
None.

## Rules that must always hold
1. The players never see or read anything but what their party observed, the leads that I gave them and their own notes. So my notes never reach them, and a search that finds nothing looks the same to them, then and afterwards, whether or not something is hidden there.
2. What the party observed is placed where they believe they were, and a lead never changes that belief. Nothing tells them that they've veered, though they may work it out from what they observe.
3. There's an encounter when two groups really come to be in the same cell, and at no other time.
4. Undo puts everything back, dice included, so the same order then has the same outcome.
5. Time and supplies add up: each step costs what my tables say, and nobody eats food that isn't there.
6. Quitting doesn't lose or change my journey: unless it warns me, the folder opens as the journey that I left.
7. A different save that's already in the folder is never overwritten.
8. A march that's making for a landmark ends in its cell, unless they can't enter it or give the march up.
9. Whether a march rolls for getting lost never depends on a place that the party can't see.
10. Nothing that's typed in the note box is an order or changes the view.

## Other rules
These are the ones that neither SPEC.md nor README.md gives.

Time and supplies
- A journey starts at dawn on day 1.
- A march takes the hours of the terrain that it really enters, plus what the weather and shortages add as it starts.
- Marching at impassable terrain or off the map takes an hour.
- A shortage slows the party until its next full meal. Nobody starves or tires: that's for the game master to rule on.
- A roll below 0 counts as 0.

Undo
- An order that takes no time is a step too. Changing several supplies at once is a step for each.
- Undo in the players' view takes back the game master's own steps too, her notes among them. If they couldn't see the step, they see "Undone." and no change.

Getting lost
- The roll for getting lost is a d100.
- A veer turns the party's sense of direction by one side of a hex, for what it sees as well as where it walks. So a group in sight shifts round, even if the march was blocked.
- A veer ends with a march from terrain that has no `lost`, with a camp that lasts until dawn, and on entering a landmark or a site. That alone doesn't mend their reckoning.
- On entering a place that they've seen before, they believe that they're where they drew it, even if they drew it wrong. It misleads them until they're told, there, where they are.

Seeing
- Their map starts blank. It shows a landmark only where they drew it, even if it now seems to lie elsewhere.
- From dusk to dawn, they see only their own cell. Nothing blocks a line of sight.
- From reaching a known place, or being told where they are, until their next march ends, they redraw all that's in sight.
- The diary notes a group as it comes into sight, or is in sight at the start, unless one with the same looks already was.
- The players' positions are counted from where they set out, in rows north or south and cells east or west, so they say nothing of the true map.

Searching
- A search rolls as it ends, before that hour's weather and groups. Neither a lead nor the night changes its chances.
- The game master reads `Search: rolled N.` If it finds nothing, the party writes `We search: nothing.`
- Finding a place isn't entering it, so it doesn't change their reckoning.

Leads
- The list of leads has places of every kind. The nearest to their true cell come first, and ties are in the order of the map's table.
- They learn the place's name and symbol, and nothing else of it.
- A lead is drawn after a cell's other marks. If there's no room for both its symbol and its `?`, it's just the `?`.

Notes
- A note that's written in the players' view goes in the game master's log too.
- A note's characters are counted as a reader sees them, so a letter with its accents, or a joined emoji, counts once. A paste that doesn't fit is cut short.
- A note is one line. A pasted line break, a tab or any other control character becomes a space.
- Spaces at the ends are trimmed, and a blank note is no step.

Groups
- In each hour the party moves first, and then each group in its table's order, so it always meets a group that comes head on.
- A group halts for its pace after an encounter, and a hunter leaves off hunting for a day.
- A group's `terrain` may include what's impassable to the party. A route is the shortest way between its stops, in cells, and back to the start.
- Two groups meet each other if they begin an hour apart, and end it in one cell or pass head on. That gets a line in the game master's log, and nothing else happens.

The screen
- The program always opens in the game master's view.
- If the supplies don't all fit, the last of them are left off, so that the position, who's there and the log still show. An export has them all.
- With 16 colors, a mark is black on its own color, or its color on black where their map is blank. Neighbors of one terrain aren't shaded apart.
- The reminder of an interrupted order has the direction that was ordered, and not the hours left.

Files
- A number in the map or tables is at most 1,000,000. A symbol is one narrow character other than `#`, `[` and `@`.
- An export replaces the earlier one, and undo doesn't change it.
