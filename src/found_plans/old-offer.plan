# Over bad links, a fire once waited on an old offer of an engine.

type t0
type t1
center c0
center c1
center c2

station s0 in c0
station s1 in c1
station s2 in c2
station s3 in c0

road s1 to s0 takes 12
road s2 to s0 takes 15
road s2 to s0 takes 5
road s3 to s2 takes 2

engine e0-0 t0 at s0
engine e1-0 t1 at s1
engine e2-0 t0 at s2
engine e3-0 t1 at s3

district d0 needs 1 t1 at s0,s3
district d1 wants 1 t0 at s1
district d2 needs 1 t0 at s2
district d3 needs 1 t0,t1 at s3
district d4 needs 1 t0,t1 at s0,s3
district d5 needs 1 t0,t1 at s1

longest-move 18
longest-chain 3

fire f0 needs 1 t0,t1 at 12 past s3 from 55 to 57
fire f1 needs 2 t0,t1 at 11 past s1 from 74 to 185
fire f2 needs 1 t0,t1 at 20 past s2 from 109 to 207
fire f3 needs 1 t0,t1 at 15 past s1 from 107 to 179
fire f4 needs 4 t0,t1 at 17 past s2 from 24 to 51
fire f5 needs 1 t0 at 18 past s2 from 10 to 117
outage c1 c0 from 29 to 50
outage c2 c1 from 171 to 240
