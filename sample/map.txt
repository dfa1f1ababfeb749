# The Greywater March. Even rows lie half a cell to the east.

[map]
~ ~ ~ . . n n ^ ^ A A ^ ^ A A A ^ ^ n n
 ~ ~ . . n n n ^ A A ^ ^ n ^ A ^ ^ n n f
~ ~ . . . n f n ^ ^ ^ n n n ^ ^ n n f f
 ~ . . . f f f f n ^ n f f n n n n f f f
~ ~ . . f f f f f n n f f f n . . . f f
 ~ . . . f f f f f f f f f . . = = = . .
~ . . . . f f f f f f f . . = = . . = =
 ~ . . = = . f f f f f . . = . . n . . .
~ ~ . . . = = . f f . . = = . n n n . .
 ~ . . . . . = = = = = = . . . n ^ n . f
~ ~ . . n . . . . " " . . . f f n n f f
 ~ ~ . n n . . " " " " " . f f f f f f f
~ ~ ~ . . . " " ~ ~ " " " f f f f f f n
 ~ ~ ~ . " " " ~ ~ ~ ~ " " " f f f n n n
~ ~ ~ ~ " " ~ ~ ~ ~ " " " " f f n n ^ ^
 ~ ~ ~ ~ ~ ~ ~ ~ " " " " . . . n n ^ ^ A

[party]
start | supplies
4,8   | food 28; water 20

[places]
name         | symbol | at    | kind     | note
Greywatch    | G      | 4,8   | landmark | The reeve pays 200 gold for news of the lost survey.
Fordhaven    | F      | 19,7  | landmark | Sells food and water. The innkeeper reports to Vorn.
Broken Tower | T      | 10,5  | landmark | Vorn's lookout signals from the top with a mirror.
Witch's Hut  | H      | 7,6   | site     | She'll tell them where they are, for a lock of hair.
Sunken Abbey | S      | 11,12 | site     | The surveyors are in the crypt, alive.
Old Mine     | M      | 13,2  | site     | The wyvern's hoard is on the second level.
Vorn's cache | V      | 12,5  | secret   | 600 gold, under a split oak.

[groups]
name          | symbol | looks                 | stealthy | at    | pace | terrain                 | hunts | route       | note
Salt caravan  | c      | three ox carts        |          | 13,9  | 4    | road                    |       | 4,8; 19,7   | Trades food. Nervous about Vorn.
Vorn's riders | v      | six riders in grey    |          | 10,5  | 3    |                         |       | 11,10; 15,6 | They ask a toll of 50 gold.
Wolf pack     | w      | lean wolves           | yes      | 8,7   | 3    | forest; hills           | 3     |             | Seven. They flee once two fall.
Lizardfolk    | l      | scaled spear-bearers  | yes      | 10,12 | 5    | marsh; water            |       |             | They want the abbey's bell back.
Wyvern        | y      | a great winged shape  |          | 13,2  | 2    | mountains; peaks; hills | 2     |             | Goes for the pack animals first.
Bridge troll  | t      | a mossy giant         | yes      | 14,8  |      |                         |       |             | Takes riddles as payment.
