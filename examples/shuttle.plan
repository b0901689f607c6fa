# Shows a known limit, when run with --loss 0 --repeats 0 --delay 1. East keeps switching between H1
# for Outskirts and G1 for Eton, since asking for either spoils the offer of the other. So I1 and I2
# drive to H and back until the fire is out, and both gaps stay open.

type pumper

center North
center South
center Middle
center Coast
center East
center West

station A in North
station C in Middle
station D in Coast
station E in East
station F in West
station G in South
station H in Middle
station I in Coast
station J in East

road A to C takes 15
road C to D takes 7
road D to E takes 12
road C to F takes 12
road E to G takes 8
road G to H takes 7
road H to I takes 7
road H to J takes 5

engine A1 pumper at A
engine C1 pumper at C
engine E1 pumper at E
engine F1 pumper at F
engine G1 pumper at G
engine H1 pumper at H
engine I1 pumper at I
engine I2 pumper at I

district Wide needs 2 pumper at C,H
district Eton needs 1 pumper at E
district Gton needs 1 pumper at G
district Iton needs 1 pumper at I
district Outskirts needs 1 pumper at J,E

longest-move 9

fire Brief needs 2 pumper at 13 past A from 19 to 116
fire Long needs 2 pumper at 5 past D from 51 to 400
