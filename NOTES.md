# Notes

## Open questions about the spec
None.

## Rules that must always hold
1. The players never see or read anything but what their party observed, the leads that I gave them and their own notes.
2. What the party observed is placed where they believe they were, and nothing tells them that they've veered. They may work it out from what they observe.
3. There's an encounter when two groups really come to be in the same cell, and at no other time.
4. Undo puts everything back, dice included, so the same order then has the same outcome.
5. Time and supplies add up: each step costs what my tables say, and nobody eats food that isn't there.
6. Quitting doesn't lose or change my journey.
7. A search that finds nothing looks the same to the players, then and afterwards, whether or not something is hidden there.
8. A lead never changes where the party believes it is.
9. My notes never reach the players.
10. A march that's making for a landmark ends in its cell, unless they can't enter it or give the march up.
11. Whether a march rolls for getting lost never depends on a place that the party can't see.
12. Nothing that's typed in the note box is an order or changes the view.
13. A different save that's already in the folder is never overwritten.
14. If quitting gives no warning, the folder opens as the journey that I left.

## Other rules
Time and supplies
- A journey starts at dawn on day 1. The party eats at dusk, whatever it's doing.
- A march takes the hours of the terrain that it really enters, plus what the weather and shortages add as it starts. The party is in its old cell until the last hour is up.
- Marching at impassable terrain or off the map takes an hour and goes nowhere. The party charts what stopped it.
- A shortage slows the party until its next full meal. Nobody starves or tires: that's for the game master to rule on.
- A roll below 0 counts as 0.
- Telling the party where it is, changing a supply, removing a group, a note and a lead take no time and roll no dice. Each is a step that can be undone. A note or a lead leaves a veer and an interrupted order as they were.
- Undo in the players' view takes back the game master's own steps too, her notes among them. If they couldn't see the step, they see "Undone." and no change.

Getting lost
- A march rolls d100 against the `lost` of the terrain that it leaves, plus the weather's and the night's, unless it's making for a landmark or they're already veering. On terrain with no `lost`, nobody rolls, the log has nothing about making for a landmark, and a veer ends.
- A march is making for a landmark if, as it begins, they aren't veering and can see one in the next cell in the direction ordered. It goes straight, whatever happens on the way, and the game master's log names that cell's first landmark in the map's table. It's the true cell that counts, wherever they drew the landmark.
- A veer turns the party's sense of direction by one side of a hex, for what it sees as well as where it walks.
- A veer also ends with a camp that lasts until dawn, on entering a landmark or a site, or when they're told where they are. That alone doesn't mend their reckoning.
- On entering a place that they've seen before, they believe that they're where they drew it, even if they drew it wrong. It misleads them until they're told, there, where they are.
- A party that veers into water draws water where it meant to go, even over land that it had seen, and a group in sight shifts round by one side of a hex.

Seeing
- Their map starts blank. It shows a landmark only where they drew it, even if it now seems to lie elsewhere.
- They see as far as the lower of the terrain's and the weather's `sight`, and only their own cell from dusk to dawn. Nothing blocks a line of sight.
- A distant view only fills blanks on their map. They redraw the cell that they're in, and all that's in sight from reaching a known place, or being told where they are, until their next march ends.
- The diary notes a group as it comes into sight, or is in sight at the start, unless one with the same looks already was.
- The players' positions are counted from where they set out, in rows north or south and cells east or west, so they say nothing of the true map.

Searching
- A search takes the forage hours, and gathers nothing. Wherever they are, it rolls one d100 as it ends, before that hour's weather and groups, and the game master reads `Search: rolled N.`
- It finds each secret place in their true cell whose `find` is N or more, with or without a lead, by day or night. They write `We search: nothing.`, or the names in the order of the map's table.
- A found place is drawn where they believe they are, and is a site from then on. Finding it isn't entering it, so it neither changes their reckoning nor ends a veer.

Leads
- A lead can be given to a place of any kind that they haven't seen. The list has the nearest to their true cell first, and ties in the order of the map's table.
- Directions run by the compass from their true cell, and are drawn that far and that way from where they believe they are. A veer doesn't turn them. They learn the place's name and symbol, and nothing else of it.
- A lead stays where it's drawn until new directions move it, or they see the place and draw it as at any first sight. Entering a place that they've only heard of doesn't change their reckoning.
- A lead is drawn as its symbol and a `?`, after a cell's other marks. If there's only room for one of the two, it's the `?`.

Notes
- A note written in the players' view goes in their diary and the game master's log. One written in hers is a secret entry.
- A note's 500 characters are those that a reader sees, so a letter with its accents, or a joined emoji, counts once.
- A note is one line. A pasted line break, a tab or any other control character becomes a space. The box takes nothing past 500 characters, so a long paste is cut short.
- Spaces at the ends are trimmed, and a blank note is no step.

Groups
- In each hour the party moves first, and then each group in its table's order, so it always meets a group that comes head on.
- An encounter interrupts a march, a camp, a forage or a search. The same order then finishes it. Another that takes time drops it, as does telling them where they are.
- A group halts for its pace after an encounter, and a hunter leaves off hunting for a day. Staying together in one cell isn't a new encounter, but a group that keeps pace with the party meets it again in each cell.
- A group's `terrain` may include what's impassable to the party. A route is the shortest way between its stops, in cells, and back to the start.
- Two groups meet each other if they begin an hour apart, and end it in one cell or pass head on. That gets a line in the game master's log, and nothing else happens.

The screen
- If the supplies don't all fit, the last of them are left off, so that the position, who's there and the log still show. An export has them all.
- With 16 colors, a mark is black on its own color, or its color on black where their map is blank. Neighbors of one terrain aren't shaded apart.
- The reminder of an interrupted order is the same in both views. It has the direction that was ordered, and not the hours left.
- A key with Alt doesn't even close the help or clear a notice. That goes for Alt-Esc and Ctrl-Alt-C too.

Files
- A number in the map or tables is at most 1,000,000. A symbol is one narrow character other than `#`, `[` and `@`.
- The program always opens in the game master's view.
- A new journey is refused in a folder that has one, and only one terminal can have a journey open.
- Steps are saved within a fifth of a second, and on leaving. If that fails, it's tried again, and both views have a warning that says why until it works. Leaving unsaved exits with 1.
- A save is different unless it's byte for byte what this sitting last read or wrote. It's noticed at the next step, export or quit.
- An open journey follows its folder if that's renamed. Links inside it aren't followed.
- A saved journey is its files, seed and orders, played again. So a change to any rule, or to the order of the rolls, has to leave the steps that were saved before it to the old rule.
- A journey that was saved before the landmark rule keeps its past: those marches roll even toward a landmark, and do so again if they're undone and given in the same order. The rule applies from the first step that's new or different. The save keeps a list of those old steps, even once they're undone.
- An export replaces the earlier one, and undo doesn't change it. It still works beside a different save that was copied in, but not in a folder that was made again and has a different save.
