# Travel tables for a temperate borderland.

[day]
dawn | dusk
6    | 20

[terrain]
name      | symbol | color  | hours
road      | =      | yellow | 2
plains    | .      | lime   | 3
forest    | f      | green  | 4
hills     | n      | brown  | 4
marsh     | "      | teal   | 5
mountains | ^      | grey   | 7
peaks     | A      | white  | impassable
water     | ~      | blue   | impassable

# A journey starts in the first row's weather.
[weather]
name     | lasts   | slows | next
clear    | 2d12+6  |       | clear 3; overcast 3; fog 1
overcast | 2d8+4   |       | clear 3; rain 3; fog 1
rain     | 2d6+2   | 1     | overcast 3; rain 1; storm 1
fog      | 1d6+3   |       | clear 1; overcast 1
storm    | 1d6+2   | 3     | rain 2; clear 1
