# The quickest chain for Aton can't be finished. D1 could relieve B1, but it's a brush engine, so
# Towers would then rely on E1, which D1 needs as its own relief. The centers see that, and move E1
# to D, D1 to C, and C1 to A.

type pumper
type brush

center West
center East

station A in East
station B in West
station C in West
station D in East
station E in West

road A to B takes 4
road B to C takes 5
road C to D takes 6
road D to E takes 11

engine A1 pumper at A
engine B1 pumper at B
engine C1 pumper at C
engine D1 brush at D
engine E1 pumper at E

district Aton needs 1 pumper,brush at A
district Bton needs 1 pumper,brush at B
district Cton needs 1 pumper,brush at C
district Dton needs 1 pumper,brush at D
district Towers needs 1 pumper at B,E

longest-move 13
longest-chain 4

fire Ridge needs 1 pumper at 5 past A from 20 to 300
