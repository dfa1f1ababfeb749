# The Party's Travel Log
This program helps a game master run a journey across a wilderness of hexes. You give it a map and your travel tables, and move the party one cell at a time as the players direct. It spends hours and supplies, rolls the weather, moves roaming groups, and lets lost travelers veer without knowing it.

It has two views, each with its own diary. Yours shows the truth. The players' shows only what their party observed, placed where they believe they were.

## A first journey
You need a terminal with at least 80 columns and 24 rows. These commands build the program, and start a journey on the sample map in a new folder, `trip`. The seed fixes the dice, so you'll see just what's shown here.

    stet build
    tmp/main trip --map sample/map.txt --tables sample/tables.txt --seed 3

The screen says `GAME MASTER ONLY`, and it's `Day 1, 06:00`. The party is the `@` on the map, and the panel beside it says `At 4,8, road.`

1. Press `d`, `x` and `d` to follow the road east, southeast and east. Then press `e` to go northeast into the trees. The panel says `At 7,8, forest.`
2. Press `e` to march on. The party loses its way, and your log says `They veer right (30% lost, rolled 12).` Then wolves find them, and the screen says `Interrupted! Press e to carry on with the march northeast.` This is where you would play out the fight.
3. Press `e` to finish the march. They meant to go northeast, but have gone east. The panel says `At 8,8, forest.` and `They think 8,7: 1 cell off.` A `?` on your map marks where they think they are.
4. Press `p`. The screen says `PLAYERS' VIEW`, and you can turn it to face them. It shows nothing of the veer. `Our reckoning: 1N 3.5E` means that they believe they're one row north and three and a half cells east of their start.
5. Press `o` to export their diary. The screen says `Wrote players-diary.md.`
6. Press a capital `G` to go back to your view, and `o` to export your diary. The screen says `Wrote master-diary.md.`
7. Press `q` to quit.

In `trip/players-diary.md`, the last march is where they believe it ended:

    - 20:00 (1N 3.5E) We march northeast: forest.

In `trip/master-diary.md`, these lines tell you what really happened:

    - 16:00 (7,8) **Secret:** They veer right (30% lost, rolled 12).
    - 20:00 (8,8, believing 8,7) We march northeast: forest.

Give the players `players-diary.md` alone, since the folder's other files have your secrets.

The journey was saved as you went. To carry on with it, give only its folder:

    tmp/main trip

## Writing a map and tables
Start from [sample/map.txt](sample/map.txt) and [sample/tables.txt](sample/tables.txt). Each `[section]` is a table with `|` between its columns, which can come in any order. A list has `;` between its items, a cell of the map is written `column,row` from `1,1`, and a line that begins with `#` is a comment. Columns in **bold** can't be blank.

The tables file has these sections.

| Section | Columns |
|-|-|
| `[day]` | One row: the hours of **dawn** and **dusk**, **forage hours**, and `night lost`, which adds to the chance of veering |
| `[supplies]` | **name**, `daily` use by the whole party, and the hours by which going short `slows` a march |
| `[terrain]` | **name**, **symbol**, **hours** to enter or `impassable`, `color`, `lost` (the chance in percent of veering on a march from it), `sight` in cells (1 if blank), and `forage`, as in `food 2d6; water 1d4-1` |
| `[weather]` | **name**, the hours that it **lasts**, as in `2d6+2`, weights for what's **next**, as in `clear 3; rain 1`, the hours by which it `slows` a march, what it adds to `lost`, and a limit on `sight`. A journey starts in the first row's |

The colors are grey, white, green, lime, yellow, brown, red, purple, blue and teal.

The map file has these sections.

| Section | Columns |
|-|-|
| `[map]` | Not a table, but a line of terrain symbols for each row. Even rows lie half a cell to the east |
| `[party]` | One row: its **start**, and its `supplies`, as in `food 28; water 20` |
| `[places]` | **name**, **symbol**, **at**, your `note`, and a **kind**: a `landmark` is seen from afar, a `site` on entering, and a `secret` only once a search finds it. A secret may have `find`, the chance in percent that a search does (100 if blank) |
| `[groups]` | **name**, **symbol** and `note` for you, **looks** for the players, **at**, `pace` in hours a cell (blank to stay put), the `terrain` that it keeps to, and `stealthy` (`yes` if it's only seen on meeting). It wanders, unless it has a `route` of stops to go round, or `hunts` a party within so many cells |

## Running a journey
Start each journey in a folder of its own, with `--map` and `--tables`. Leave out `--seed` to get fresh dice. A journey keeps its own copy of the map and tables, so editing them only affects new journeys.

| Key | What it does |
|-|-|
| `w` `e` `a` `d` `z` `x` | March a cell. These keys surround `s` as the six directions surround a hex. |
| `s`, `c`, `f` | Wait an hour, camp until dawn, or forage. |
| `h` | Search the party's cell for secret places, which takes as long as a forage. |
| `n` | Write a note of up to 500 characters. From their view it goes in the party's diary, and from yours it's a secret. |
| `u` | Undo a step, as far back as the start. |
| `p`, `G` | Show the players' view, or go back to yours. |
| `o` | Export the diary of the view that's showing, to `players-diary.md` or `master-diary.md` in the folder. |
| `r` | Tell the party where it really is (your view only). |
| `l` | Give them a lead to a place that they haven't seen (your view only). Their map shows its symbol and a `?`. |
| `i`, `g` | Change supplies, or list and remove groups (your view only). |
| `m`, arrows, PgUp, PgDn | Zoom the map, pan it, or scroll the log. |
| Esc | Close a list or the help, drop a note, or clear a notice. |
| `?`, `q` | Explain the keys and the map's marks, or quit. |

On your map, the cells that are blank on theirs are dim. From about 130 columns, you see their map beside the true one. [NOTES.md](NOTES.md) has the finer rules.

### Encounters
If an encounter interrupts an order, both views name the order and its key for as long as it can be carried on. That key finishes it. Another order that takes time drops it, with the hours already spent, and so does `r`.

### Making for a landmark
A march is **making for** a landmark if, as it begins, the party isn't veering and can see a landmark in the next cell in the direction ordered. It's the true cell that counts, wherever they drew the landmark. Such a march makes no roll for getting lost and goes straight, whatever dusk, fog or an encounter does on the way. It takes the usual hours, and impassable ground still stops them.

In place of the roll, your log has the secret `On course (making for NAME).`, unless their terrain has no `lost`. A site, a found secret, a lead and a landmark that's farther off or out of sight are no such help.

## How a journey is saved
The save is `journey.json` in the journey's folder. It's written within a fifth of a second of each step, and when you quit. A new journey is refused in a folder that has one, and only one terminal can have a journey open.

If a save fails, play goes on and it's tried again. Both views have a warning that says why, until it works. If you quit before then, the program says that the journey wasn't saved, and exits with 1.

- **If you move or rename the folder** while the journey is open, the journey follows it, even into the trash. It goes on being saved there, and nothing warns you. Links inside the folder aren't followed.
- **If you delete the save** while the journey is open, the next step, export or quit saves the whole journey again. If you delete the folder, you have to make it again first.
- **If you copy a different save into the folder,** even a backup of the same journey, it's left alone, and yours isn't saved until you move the copy away. A save is different unless it's byte for byte what the program last read or wrote. The program looks just before each save, so a copy that lands during a save isn't noticed, and may be overwritten. To be safe, quit before you copy one in.
- **If you export beside a copied save,** `o` works as usual, and replaces the diary that's there. It doesn't export into a folder that was deleted and made again with a different save.
- **If a journey was saved before marches could make for landmarks,** it keeps its past, and follows that rule from its first step that's new or different. An old march that you undo and order again still rolls as it did, even if you quit in between. To have it make for the landmark, take any other step first, such as a note.

## Your terminal
A key that's pressed with Alt does nothing at all, and that includes Alt-Esc and Ctrl-Alt-C. A terminal sends Alt as Esc and then the key, so Esc and a second key within about 50 ms count as Alt, and neither does anything.

If your terminal doesn't mark a paste, a pasted line break acts as Enter. It ends the note, and the rest of the paste acts as keys.

If your terminal has only 16 colors, the cells that are blank on their map are black on yours, and the rest are filled with their terrain's color.

## How far to trust it
A rule that's **proved** holds for any map, tables and dice. One that's **only tested** has held in the examples and random journeys that were tried, and could still fail in another.

### What is proved
The proofs start from your files as they were read, and from an order once it's given. They say nothing of a step that panics, which means that the program stops at a bug of its own.

- **What they see.** A look around shows just the terrain, places and groups that are really there, as far as the terrain, weather and night allow. Each is in the direction that it seems to lie. It never shows a secret place that they haven't found, or a site or stealthy group in another cell. It describes a group only by its looks.
- **What they're told.** These are all true when the party is told of them: what's in sight, the ground that they enter or are stopped by, a place that they reach or find, a lead's directions, a group that they meet, the weather, and where you tell them they are. A secret entry in your log changes neither what they know nor their diary.
- **Where they put it.** They believe that each march went the way they meant it to. Only reaching a place that they've seen before, or being told where they are, changes that belief. Each diary entry is placed where they believe they are. The terrain, places and marks on their map are counted from there, and so is the position in each "We see" or "We sight".
- **Their map keeps still.** Looking around moves no place that they've drawn, and redraws no cell but their own, unless they've reached a known place or been told where they are since their last march. A blocked march does redraw the cell that they meant to enter, and players may still work out a veer from what they see.
- **Landmarks.** A march that's making for a landmark doesn't roll for getting lost. If it's finished, even after an interruption, they're in the landmark's cell, unless they can't enter it. Your secret entry is for that cell's first landmark in the map's table. Any other march rolls once, unless they're already veering or their terrain has no `lost`. So a place that they can't see never decides whether it rolls.
- **Journeys saved before the landmark rule.** A march can only go by the old rule if the old save had that same march at that step.
- **Searching.** A search takes the forage hours and rolls one d100, whatever is in the cell. It finds just the secret places there whose `find` is that roll or more. They become sites, and the party is told just their names, in the map's order. Finding leaves the party's cell, veer and supplies alone. Nothing but a search that finds something ever changes a place.
- **Leads.** Directions are the true way from the party to the place, whatever the veer, and are drawn on their map from where they believe they are. A lead stays there until they see the place or hear of it again. Giving one changes nothing that they know but their leads, and they never take their position from one.
- **Notes.** A note that you keep in your view is secret: it changes neither what they know nor their diary. A note or a lead leaves the time, the dice, a veer and an interrupted order as they were.
- **Encounters.** In each hour, a group is met once if the party enters its cell, once if it then enters the party's, and at no other time. So staying together in one cell isn't a new encounter, but a group that follows them into the next is met again. A group in the starting cell is met once, and an order that takes no time meets nobody. An encounter stops the order in that hour.
- **Time.** An order takes the hours that your tables give. If it's interrupted, the same order takes just the hours that are left, on the same course. As the hours pass, the party only moves in the last hour of a march, by one cell, into terrain that it can enter. Telling them where they are, changing a supply and removing a group take no time and roll no dice. Telling them where they are also ends a veer, and drops an interrupted order.
- **Supplies.** As the hours pass, the party eats once at each dusk. A meal uses a full ration of each supply, or else all that's left, and then they're marked as going short. No other hour changes the supplies, but for the last of a forage.
- **The key that carries on.** The key that's picked for an interrupted order is the one that the table of keys has for that order.
- **Undo.** Giving any order and undoing it leaves the whole journey as it was: time, supplies, dice, weather, groups, the party's map and both diaries.

### What the compiler enforces
- The code that draws the players' map, panels and diary is in src/players, which can't import the true map, the groups or the dice. The banner, its notices, the reminder of an interrupted order, the warning that a journey isn't saved, the help and the box for a note are outside it.
- A step can't read the clock or any dice but the journey's, so one that's undone or replayed goes the same way again.
- The program can only read the two files that you name, and use the journey's folder.

### What is checked as it runs
Each order is checked to be possible, so a supply can't be taken below nothing, and a saved journey that has an impossible order is refused.

### What is only tested
- **Files, keys and screens.** Reading your files is only tested. So are which order a key gives, whose view is showing, typing a note, the list of leads that you choose from, and showing the reminder of an interrupted order.
- **The diaries and maps.** The wording of both diaries is only tested, with the amounts and directions in their lines and the position in "We hear of". So is turning the maps and diaries into a screen or a file, and that everything the party should be told reaches their diary, map and reckoning.
- **The rest of the rules.** Random journeys are compared, step by step, with a plain second version of the game in src/model.tests, down to the party's map and every line of their diary. That comparison and other tests are the only check on the weather, when a veer begins, how it ends other than by `r`, what a forage finds, how groups move, and their meetings with each other. The same goes for the rule that starting an order, such as making camp, uses nothing up.
- **Secrets on the screen.** Tests check that the players' screen after each key, with its notices and help, and their exported diary stay the same when your notes, unfound secrets or unseen land change (leads aside), or when the party veers in featureless country. They also check that a failed search looks the same with or without a secret, and that nothing of your view is left in theirs.
- **Saving.** Tests save through signals, kills and failing disks, and rename the folder. In random sittings where saves are copied in or deleted, and the folder is deleted or made again, no different save is overwritten, and quitting either leaves the journey saved or warns.
- **Journeys saved before the landmark rule.** Tests check that such a journey keeps its past, and takes up the new rule at its first different step.
- **Terminals.** Tests check that keys with Alt do nothing, in either view or any dialog. They also check that with 16 colors, symbols and marks contrast with their backgrounds, going by the usual colors of xterm and Linux's console.
- **Large journeys.** A script plays 5,000 steps on a map of 500 by 500 with 200 wandering groups, in a few seconds, and then 800 notes, leads and searches, and 5,000 marches between landmarks. Routes are worked out at each start, so 200 long ones on such a map add up to half a minute.
