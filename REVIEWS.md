# Reviews

## 2027-01-08, at 19f3afc
I found three bugs, one in the note box and two in saving, and none in the rules of travel. Each was seen in the built program, in tmux at 80 by 24. "A new journey" is `tmp/main trip --map sample/map.txt --tables sample/tables.txt --seed 1`.

### Bugs, worst first
**1. Alt-Backspace in a note loses it, and the words typed next can show the players the truth.**
- Input: in a new journey, press `p` and `n`, and type `We owe the ferryman`. Press Alt-Backspace, the usual key for deleting a word, and type `Greywatch`.
- Right: the box stays open with the note in it, whether it deletes the word or ignores the key. The box offers only Enter and Esc as ways out, and the players must never see the game master's view (SPEC.md, and rule 1 of NOTES.md).
- Seen: the box closed, and the note was gone for good. The letters then acted as keys. `G` put the true map and the secret log on the players' screen, and the rest saved six steps: telling them where they are, three marches, a camp and a search.
- Alt-B, Alt-F, Alt-D and Alt-Enter lose the note too. Alt-F also forages, and Alt-D marches east. An earlier closing note mentions this, but README.md and NOTES.md don't.

**2. Making a deleted folder again doesn't rescue the journey unless another step is taken, and quitting doesn't warn.**
- Input: in a new journey, press `ddd`. From another terminal, run `rm -r trip; mkdir trip`. Wait a few seconds, and press `q`.
- Right: the journey is in `trip` again. NOTES.md says "If the folder is deleted, making it again rescues the journey", and rule 6 says that quitting doesn't lose it. Failing that, "leaving unsaved exits with 1".
- Seen: it exited with 0 and no message, and `trip` was empty. `tmp/main trip` then said "it has no journey". Before quitting, `o` gave `Not exported: "…/master-diary.md": no such file or folder`, though the folder was there.
- It also exits with 0 and no message if the folder isn't made again, or if only journey.json is deleted. With a step between `mkdir` and `q`, the journey is rescued.

**3. An open journey is saved over another that's copied into its folder.**
- Input: start a journey in `other` with seed 2, press `ssssss`, and quit. In a new journey, press `ddd`. From another terminal, run `cp other/journey.json trip/`, as when restoring a backup or syncing from another computer. Press `s` and `q`.
- Right: the copied journey is left alone, and she's warned. NOTES.md says that an open journey "is never saved over another".
- Seen: trip/journey.json had seed 1 and the four steps `ddds`. There was no warning, and it exited with 0.

### For the owner to decide
These look deliberate, and I saw each.
- **A paste that the terminal doesn't mark** ends a note at its first line break, and the rest acts as keys. In the players' box, `We owe the ferryman`, a line break and `Greywatch is behind us` showed the true map, as in bug 1.
- **`u` in the players' view takes back your secret note.** The screen says only "Undone.", and there's no redo, so the text is lost.
- **A party that veers into water can still miss a landmark next door.** It's stopped without leaving its cell, but is now veering, so its next march, straight at a tower in plain sight, ends elsewhere. The ticket asks for this, but it's much like the complaint that began it.
- **That same veer draws water over land that they had seen,** so their map has the one lake twice, which gives the veer away.
- **A site that they drew wrong makes them lost again,** even if they were told where they are one march earlier. They write "We aren't where we thought we were" when they were right, and redraw good cells wrongly.
- **A group that keeps pace with them is met in every cell:** four encounters with the same carts in three marches along a road.
- **An old march that's undone and ordered again still veers past its landmark.** This is the open question in NOTES.md. Taking a note first mends it, as README.md says.
- **A place whose name begins with `#`,** such as `#3 Mine Shaft`, is read as a comment, and left off the map with no warning.

### What else I tried, and found sound
- 60 random journeys of about 150 keys, with leads, supply changes, and notes made of editing keys and long pastes of accents, flags, joined emoji and line breaks. None panicked, and both diaries were the same after a restart, and after five more steps were undone.
- The ticket's first case, as a new journey and as a save in the old format.
- A save cut short, a folder reached by a link, a second terminal, a diary that's a link, and closing the terminal just after a step.
- The largest seed, files with a byte-order mark and CRLF, a screen of 20 by 5, and scrolling through a note of 499 characters.
- A map of 2,000 by 2,000, and a save of 100,000 waits, each took under a second. Ten steps with unlimited sight on a map of 500 by 500 took 1.5 s and 254 MB.

### What's called proved
In a scratch copy, these slips passed every proof. The program has none of them, and README.md now says that these things are only tested.
- An extra meal as a camp begins.
- The wrong position in "We hear of", and other words for the direction in "We march".
- A march that never reaches the party's diary or reckoning.
- An old save's march going by the old rule even after a different step.

## 2027-01-08, at c7bf06d
This review looked where the one above didn't. I found one more bug, in drawing the map, and none that loses data or shows the players a secret. The code hasn't changed since that review, so its three bugs are still open.

### Bug
**4. On a terminal with 16 colors, much of the terrain has an invisible symbol.**
- Input: start a new journey with `TERM=xterm` and no `COLORTERM`, at 80 by 24. `TERM=screen` and `TERM=linux` do the same. Then press `dxdp` for the players' view.
- Right: each cell's symbol can be read, as it can with 256 colors or with `NO_COLOR`. It's what tells her the terrain, and README.md asks nothing of a terminal but its size.
- Seen: 50 of the 90 terrain symbols on her first screen were drawn in the color of their own background. That was all the forest (green on green), hills (red on red) and marsh (cyan on cyan), and 20 of the 36 plains (yellow on yellow). Those cells are bare patches of color. On the players' map, both cells of forest had no symbol to be seen.

### For the owner to decide
These look deliberate, and I saw each.
- **Nothing says which order was interrupted.** With seed 3, `dxdee` ends in "We break off." The notice "The same key carries on" goes at the next key, or on quitting, and neither the screen nor her diary gives the direction of that march. After a fight, or a week later, a wrong guess drops the hours already walked, with no warning. Undo mends it, if she notices.
- **Her log keeps a veer that never took effect.** In that journey, press `s` next. The log has "They veer right (30% lost, rolled 12)" and no "They stop veering", but they aren't veering, and their next march rolls again.
- **`≠` marks only wrong terrain, though the help says "wrong on their map".** A party that veered in forest drew a site one cell from where it is, and neither her screen nor her export had a `≠`. That's the kind of mistake that misleads them later.
- **With `NO_COLOR`, her secret entries look just like the players' lines.** Her note and theirs both read `Note: …`, in the same style, so she could read a secret aloud. Her export does mark them.
- **`q` quits at once in the players' view too,** and it's next to the marching keys `w` and `a`. The program then opens again in her view, in front of whoever is watching.
- **A note goes into the exported Markdown as it was typed.** `We met <Old Tom>, and owe 2*3*4 gold` isn't escaped, so a viewer may take the name for a tag and the stars for emphasis. I had no viewer to try it in.
- **Very long sight costs memory at every step, and again on reopening.** With the whole map in sight, 1,000 marches on 100 by 100 took 486 MB. On 500 by 500, 200 marches took 2.3 GB, and 12 s to reopen. With a sight of 10, 2,000 marches took 34 MB.

### What else I tried, and found sound
- 75 random journeys, saved by three older builds (ddf560e, 5d32dd0 and 4b4908c) and opened in this one. The players' diaries were all the same. Hers differed only from ddf560e's, which is older than the fixes to `≠` and to groups' meetings.
- 2,000 copies of the sample files with one or two odd cells or lines. 1,721 were refused in one line that named the file. The other 279 each played 80 random keys, on screens from 0 by 0 upward, and none panicked.
- In the note box: control and function keys, Persian, Hebrew and Sinhala with their invisible marks, a paste that stalls for 12 s, resizing, and Ctrl-Z and `fg`.
- Saving while each dialog is open or a key is held, and that a private file stays private when it's written again.
- The list of groups with 67 of them, a group's note of 300 words, and scrolling the log across a change of view.
- Options in any order, odd folder names, a map inside the journey's folder or behind a link, swapped files, and files in Latin-1 or UTF-16. A start with no terminal fails, but leaves its new journey saved.
- A march of 1,000,000 hours took 1 s and 710 MB. 200 long routes on a map of 500 by 500 took about 20 s to start and 10 s to reopen, which is within what README.md says.

## Since those reviews
Bugs 1 to 4 are fixed, and both views now name an interrupted order. The ticket "Five faults at the table" also settled that an old march rolls as it did, and README.md gives the limit on unmarked pastes.
