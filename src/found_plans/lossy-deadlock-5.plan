# Over bad links, this once ended in a deadlock, with crews still away.

type t0
type t1
center c0
center c1
center c2
center c3

station s0 in c0
station s1 in c1
station s2 in c2
station s3 in c3
station s4 in c0

road s1 to s0 takes 3
road s2 to s0 takes 2
road s2 to s0 takes 6
road s3 to s0 takes 8
road s4 to s1 takes 14
road s4 to s3 takes 15

engine e0-0 t1 at s0
engine e0-1 t0 at s0
engine e1-0 t1 at s1
engine e1-1 t0 at s1
engine e2-0 t0 at s2
engine e3-0 t0 at s3
engine e4-0 t0 at s4
engine e4-1 t0 at s4

district d0 needs 2 t0 at s0,s4
district d1 needs 1 t0,t1 at s1
district d2 needs 1 t0,t1 at s2
district d3 needs 1 t0 at s3
district d4 needs 1 t0 at s4
district d5 needs 2 t0,t1 at s0
district d6 needs 1 t1 at s1

longest-move 9
longest-chain 4

fire f0 needs 2 t0 at 6 past s2 from 64 to 126
fire f1 needs 1 t0,t1 at 16 past s3 from 7 to 112
fire f2 needs 1 t0,t1 at 9 past s4 from 17 to 133
fire f3 needs 1 t0 at 15 past s3 from 113 to 143
fire f4 needs 1 t0,t1 at 19 past s2 from 20 to 58
outage c1 from 88 to 188
