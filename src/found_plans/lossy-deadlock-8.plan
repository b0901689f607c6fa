# Over bad links, this once ended in a deadlock, with crews still away.

type t0
type t1
center c0

station s0 in c0
station s1 in c0
station s2 in c0
station s3 in c0
station s4 in c0
station s5 in c0
station s6 in c0

road s1 to s0 takes 12
road s2 to s1 takes 10
road s3 to s0 takes 5
road s4 to s3 takes 10
road s6 to s3 takes 15
road s6 to s0 takes 2

engine e0-0 t0 at s0
engine e0-1 t0 at s0
engine e1-0 t0 at s1
engine e2-0 t1 at s2
engine e3-0 t1 at s3
engine e4-0 t0 at s4
engine e4-1 t1 at s4
engine e5-0 t0 at s5
engine e6-0 t0 at s6

district d0 needs 2 t0,t1 at s0
district d1 needs 1 t0 at s1
district d2 needs 2 t0,t1 at s2,s3
district d3 wants 1 t0 at s3
district d4 needs 1 t0,t1 at s4
district d5 needs 1 t0,t1 at s5
district d6 needs 1 t0 at s6
district d7 needs 2 t0,t1 at s0,s1
district d8 needs 1 t0,t1 at s1

longest-move 14
longest-chain 5

fire f0 needs 1 t0,t1 at 17 past s0 from 1 to 31
fire f1 needs 1 t0,t1 at 7 past s1 from 11 to 99
fire f2 needs 1 t1 at 3 past s4 from 112 to 214
fire f3 needs 4 t0,t1 at 9 past s0 from 39 to 76
fire f4 needs 1 t0,t1 at 18 past s2 from 100 to 195
fire f5 needs 4 t1 at 6 past s2 from 93 to 136
outage c0 from 20 to 33
