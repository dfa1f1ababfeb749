# Travel tables for a temperate borderland.

[day]
dawn | dusk
6    | 20

[terrain]
name      | symbol | color  | hours
road      | =      | yellow | 2
plains    | .      | lime   | 3
forest    | f      | green  | 4
hills     | n      | brown  | 4
marsh     | "      | teal   | 5
mountains | ^      | grey   | 7
peaks     | A      | white  | impassable
water     | ~      | blue   | impassable
