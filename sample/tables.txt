# Travel tables for a temperate borderland. README.md explains the columns.

[day]
dawn | dusk | forage hours | night lost
6    | 20   | 4            | 25

[supplies]
name  | daily | slows
food  | 4     | 1
water | 4     | 2

[terrain]
name      | symbol | color  | hours      | lost | sight | forage
road      | =      | yellow | 2          |      | 1     | water 2d6
plains    | .      | lime   | 3          | 5    | 1     | food 1d6; water 2d6
forest    | f      | green  | 4          | 30   | 0     | food 2d6; water 3d6
hills     | n      | brown  | 4          | 15   | 2     | food 1d6-1; water 3d6
marsh     | "      | teal   | 5          | 35   | 1     | food 1d8; water 1d6
mountains | ^      | grey   | 7          | 25   | 3     | food 1d4-2; water 2d6
peaks     | A      | white  | impassable
water     | ~      | blue   | impassable

# A journey starts in the first row's weather.
[weather]
name     | lasts  | slows | lost | sight | next
clear    | 2d12+6 |       |      |       | clear 3; overcast 3; fog 1
overcast | 2d8+4  |       | 5    | 2     | clear 3; rain 3; fog 1
rain     | 2d6+2  | 1     | 10   | 1     | overcast 3; rain 1; storm 1
fog      | 1d6+3  |       | 40   | 0     | clear 1; overcast 1
storm    | 1d6+2  | 3     | 30   | 0     | rain 2; clear 1
