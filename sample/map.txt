# The Greywater March. Even rows lie half a cell to the east.

[map]
~ ~ ~ . . n n ^ ^ A A ^ ^ A A A ^ ^ n n
 ~ ~ . . n n n ^ A A ^ ^ n ^ A ^ ^ n n f
~ ~ . . . n f n ^ ^ ^ n n n ^ ^ n n f f
 ~ . . . f f f f n ^ n f f n n n n f f f
~ ~ . . f f f f f n n f f f n . . . f f
 ~ . . . f f f f f f f f f . . = = = . .
~ . . . . f f f f f f f . . = = . . = =
 ~ . . = = . f f f f f . . = . . n . . .
~ ~ . . . = = . f f . . = = . n n n . .
 ~ . . . . . = = = = = = . . . n ^ n . f
~ ~ . . n . . . . " " . . . f f n n f f
 ~ ~ . n n . . " " " " " . f f f f f f f
~ ~ ~ . . . " " ~ ~ " " " f f f f f f n
 ~ ~ ~ . " " " ~ ~ ~ ~ " " " f f f n n n
~ ~ ~ ~ " " ~ ~ ~ ~ " " " " f f n n ^ ^
 ~ ~ ~ ~ ~ ~ ~ ~ " " " " . . . n n ^ ^ A

[party]
start | supplies
4,8   | food 28; water 20

[places]
name         | symbol | at    | kind     | note
Greywatch    | G      | 4,8   | landmark | The reeve pays 200 gold for news of the lost survey.
Fordhaven    | F      | 19,7  | landmark | Sells food and water. The innkeeper reports to Vorn.
Broken Tower | T      | 10,5  | landmark | Vorn's lookout signals from the top with a mirror.
Witch's Hut  | H      | 7,6   | site     | She'll tell them where they are, for a lock of hair.
Sunken Abbey | S      | 11,12 | site     | The surveyors are in the crypt, alive.
Old Mine     | M      | 13,2  | site     | The wyvern's hoard is on the second level.
Vorn's cache | V      | 12,5  | secret   | 600 gold, under a split oak.
