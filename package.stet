stet 55 sha384:26ddffcae810c9e652173bd82c143449b901fbec22662ef3d37be99e9c436ea6b13803723d2f2c6d0cbd96cded67af8a

// Cells, and how they're drawn. It can't import the rest of the program.
folder src/common trusted

// What the party knows, and all that the players see. It can't import the truth.
folder src/players trusted

// All that this program may access. If its code needs more, stet check says what to add.
limits src/main.stet
  may read $--map, $--tables
  may edit $1
