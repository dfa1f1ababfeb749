# The Party's Travel Log
A game master's aid that walks an adventuring party across a wilderness of hexes. It spends hours and supplies, rolls the weather, moves roaming groups, and lets lost travelers veer without knowing it. You see the truth. The players see only what their party observed, placed where they believe they were.

## Running it
    stet build
    tmp/main trip --map sample/map.txt --tables sample/tables.txt

That starts a journey in the folder `trip`, where it's saved as you go. To carry on another day:

    tmp/main trip

A journey keeps its own copy of the map and tables, so editing them only affects new journeys. Add `--seed 7` to a new journey to fix its dice. The terminal should have at least 80 columns and 24 rows. From about 130 columns, you see the party's map beside the true one.

| Key | What it does |
|-|-|
| `w` `e` `a` `d` `z` `x` | March a cell. They surround `s` as the six directions surround a hex |
| `s`, `c`, `f` | Wait an hour, camp until dawn, forage |
| `h` | Search the party's cell for secret places, which takes as long as a forage |
| `n` | Write a note of up to 500 characters: in the party's diary from their view, and as a secret from yours |
| `u` | Undo a step, as far back as the start |
| `p`, `G` | Show the players' view, go back to yours |
| `o` | Export the diary of the view that's showing, to `players-diary.md` or `master-diary.md` in the folder |
| `r` | Tell the party where it really is (your view only) |
| `l` | Give them a lead to a place that they haven't seen, which their map shows as its symbol and a `?` (your view only) |
| `i`, `g` | Change supplies, list or remove groups (your view only) |
| `m`, arrows, PgUp, PgDn | Zoom, pan, scroll the log |
| `?`, `q` | Explain the keys and the map's marks, quit |

Give the players `players-diary.md` alone. The folder's other files have your secrets.

## Making for a landmark
A march is **making for** a landmark if, as it begins, the party isn't veering and can see a landmark in the next cell in the direction ordered. It makes no roll for getting lost and goes straight, whatever dusk, fog or an encounter does on the way. It takes the usual hours, and impassable ground still stops them. In place of the roll, your log has the secret `On course (making for NAME).`, unless their terrain has no `lost`. A site, a found secret, a lead and a landmark that's farther off or out of sight are no such help.

A journey that was saved before this rule keeps its past, and follows the rule from its next new step. An old march that you undo and order again still rolls as it did. To have it make for the landmark, take any other step first, such as a note.

## Writing a map and tables
Start from [sample/map.txt](sample/map.txt) and [sample/tables.txt](sample/tables.txt). Each `[section]` is a table with `|` between its columns, which can come in any order. A list has `;` between its items, a cell of the map is written `column,row` from `1,1`, and a line that begins with `#` is a comment. Columns in **bold** can't be blank.

The tables:

| Section | Columns |
|-|-|
| `[day]` | One row: the hours of **dawn** and **dusk**, **forage hours**, and `night lost`, which adds to the chance of veering |
| `[supplies]` | **name**, `daily` use by the whole party, and the hours by which going short `slows` a march |
| `[terrain]` | **name**, **symbol**, **hours** to enter or `impassable`, `color`, `lost` (the chance in percent of veering on a march from it), `sight` in cells (1 if blank), and `forage`, as in `food 2d6; water 1d4-1` |
| `[weather]` | **name**, the hours that it **lasts**, as in `2d6+2`, weights for what's **next**, as in `clear 3; rain 1`, the hours by which it `slows` a march, what it adds to `lost`, and a limit on `sight`. A journey starts in the first row's |

The colors are grey, white, green, lime, yellow, brown, red, purple, blue and teal.

The map:

| Section | Columns |
|-|-|
| `[map]` | Not a table, but a line of terrain symbols for each row. Even rows lie half a cell to the east |
| `[party]` | One row: its **start**, and its `supplies`, as in `food 28; water 20` |
| `[places]` | **name**, **symbol**, **at**, your `note`, and a **kind**: a `landmark` is seen from afar, a `site` on entering, and a `secret` only once a search finds it. A secret may have `find`, the chance in percent that a search does (100 if blank) |
| `[groups]` | **name**, **symbol** and `note` for you, **looks** for the players, **at**, `pace` in hours a cell (blank to stay put), the `terrain` that it keeps to, and `stealthy` (`yes` if it's only seen on meeting). It wanders, unless it has a `route` of stops to go round, or `hunts` a party within so many cells |

[NOTES.md](NOTES.md) has the finer rules.

## How far to trust it
**Proved,** for any map, tables and dice. The proofs start from your files as they were read, and say nothing of a step that panics.
- **What they see.** A look around yields just the terrain, places and groups that are really there and that the terrain, weather and night let them see, in the direction that they seem to lie. It never yields a secret place that they haven't found, or a site or stealthy group in another cell, and it describes a group only by its looks.
- **What they're told.** The same goes for each look that's handed to the party. The ground that they enter or are stopped by, the place that they reach or find, a lead's directions, the group that they meet, the weather and a guide's word are all true at that moment. Recording one of your secret log entries changes neither what they know nor their diary. That they're told of everything, and the amounts in their lines about supplies, are only tested.
- **Where they put it.** A march is only ever told to the party in the direction that it was meant to take, and they believe that it went there, until it reaches a place that it has seen before or is told otherwise. Each diary entry gets that believed position. Terrain, places, the marks on their map, and the position in each "We see" or "We sight" are all counted from it. How a position is worded, and turning marks and entries into a screen or a file, are only tested.
- **Their map keeps still.** Unless they've reached a known place or been told where they are since their last march, looking around moves no place that they've drawn, and redraws no cell but their own. A blocked march does redraw the cell that they meant to enter, and players may still work out a veer from what they see.
- **Landmarks.** A march that's making for a landmark rolls nothing for its course and goes straight. Once it's finished, with or without an interruption, they're in that cell, unless they can't enter it. Any other march rolls once, unless they're already veering or their terrain has no `lost`, so no place that they can't see has a say in whether it does. Your secret entry is for the first such landmark in the map's table. The only marches let off all this are those that an old save had at the same step. The entry's wording, and that an old save keeps its past, are only tested.
- **Searching.** A search takes the forage hours and rolls one d100, whatever is in the cell. It makes a site of just the secret places there whose `find` is that roll or more, and the party is handed just their names, in the map's order. Finding leaves the party's cell, veer and supplies alone. If it finds nothing, no place changes, and no order but a finished search ever changes one. That a failed search looks the same with or without a secret is only tested.
- **Leads.** Directions are the true way from the party to the place that you chose, whatever the veer, and are drawn from where they believe they are. A lead stays there until they see the place, when it goes, or hear of it again. Giving one changes nothing that they know but their leads, and they never take their position from one. The list that you choose from is only tested.
- **Notes.** A note that's kept in your view is given as a secret one, which changes neither what they know nor their diary. A note or a lead leaves the time, the dice, a veer and an interrupted order as they were. Typing a note, and how it's worded, are only tested.
- **Encounters.** In each hour, a group is met once if the party enters its cell, and once if it then enters the party's, and at no other time. So staying together in one cell isn't a new encounter, but a group that follows them into the next is met again. A group in the starting cell is met once, and an order that takes no time meets nobody. An encounter stops the order in that hour. How groups move, and their meetings with each other, are only tested.
- **Time.** The hours that an order takes, with any that an interruption leaves for later, are what your tables give. The same order takes up just what's left, on the same course. The party only moves in the last hour of a march, by one cell, into terrain that it can enter. Telling them where they are, changing a supply and removing a group take no time and roll no dice, and the first ends a veer and drops an interrupted order. When a veer begins, and its other endings, are only tested.
- **Supplies.** There's one meal in each hour of dusk, and none in any other. It uses a full ration of each supply, or else all that's left, and then the party is marked as going short. Nothing else in an hour changes the supplies but the end of a forage, whose finds are only tested.
- **Undo.** Giving any order and undoing it leaves the whole journey as it was: time, supplies, dice, weather, groups, the party's map and both diaries.

**Enforced by the compiler.** The code that draws the players' map, panels and diary is in src/players, which can't import the true map, the groups or the dice. The banner, its notices, the help and the box for a note are outside it. A step can't read the clock or any dice but the journey's, so one that's undone or replayed goes the same way again. The program can only read the two files that you name, and use the journey's folder.

**Checked as it runs.** Each order is checked to be possible, so a supply can't be taken below nothing, and a saved journey that has an impossible one is refused.

**Only tested**
- Random journeys are compared, step by step, with a plain second version of the rules in src/model.tests. That covers weather, veering, making for landmarks, foraging, searching, leads, notes, how groups move and meet, the party's map and every line of their diary.
- The players' screen after each key, with its notices and help, and their exported diary stay the same when your notes, unfound secrets or unseen land change (leads aside), or when the party veers in featureless country. Nothing of your view is left in theirs.
- Reading your files, the screens and keys, exporting, and saving through signals, kills, failing disks and folders that are renamed or deleted.
- A script plays 5,000 steps on a map of 500 by 500 with 200 wandering groups, in a few seconds, and then 800 notes, leads and searches, and 5,000 marches between landmarks. Routes are worked out at each start, so 200 long ones on such a map add up to half a minute.
