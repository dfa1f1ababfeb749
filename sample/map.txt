# The Greywater March. Even rows lie half a cell to the east.

[map]
~ ~ ~ . . n n ^ ^ A A ^ ^ A A A ^ ^ n n
 ~ ~ . . n n n ^ A A ^ ^ n ^ A ^ ^ n n f
~ ~ . . . n f n ^ ^ ^ n n n ^ ^ n n f f
 ~ . . . f f f f n ^ n f f n n n n f f f
~ ~ . . f f f f f n n f f f n . . . f f
 ~ . . . f f f f f f f f f . . = = = . .
~ . . . . f f f f f f f . . = = . . = =
 ~ . . = = . f f f f f . . = . . n . . .
~ ~ . . . = = . f f . . = = . n n n . .
 ~ . . . . . = = = = = = . . . n ^ n . f
~ ~ . . n . . . . " " . . . f f n n f f
 ~ ~ . n n . . " " " " " . f f f f f f f
~ ~ ~ . . . " " ~ ~ " " " f f f f f f n
 ~ ~ ~ . " " " ~ ~ ~ ~ " " " f f f n n n
~ ~ ~ ~ " " ~ ~ ~ ~ " " " " f f n n ^ ^
 ~ ~ ~ ~ ~ ~ ~ ~ " " " " . . . n n ^ ^ A

[party]
start | supplies
4,8   | food 28; water 20
