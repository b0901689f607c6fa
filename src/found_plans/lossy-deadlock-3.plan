# Over bad links, this once ended in a deadlock, with crews still away.

type t0
type t1
center c0

station s0 in c0
station s1 in c0
station s2 in c0
station s3 in c0

road s1 to s0 takes 5
road s2 to s1 takes 10

engine e0-0 t1 at s0
engine e1-0 t0 at s1
engine e2-0 t0 at s2
engine e3-0 t0 at s3

district d0 needs 1 t0,t1 at s0
district d1 needs 1 t0,t1 at s1
district d2 wants 1 t1 at s2,s3
district d3 wants 1 t1 at s3
district d4 wants 1 t0 at s0
district d5 needs 1 t0,t1 at s1

longest-move 14
longest-chain 6

fire f0 needs 2 t0,t1 at 4 past s2 from 116 to 187
fire f1 needs 2 t0 at 16 past s0 from 73 to 140
fire f2 needs 1 t0,t1 at 5 past s3 from 109 to 123
fire f3 needs 1 t0,t1 at 10 past s1 from 63 to 80
fire f4 needs 2 t0,t1 at 16 past s3 from 116 to 120
fire f5 needs 1 t0,t1 at 9 past s0 from 1 to 70
fire f6 needs 1 t0,t1 at 3 past s1 from 56 to 79
outage c0 from 8 to 125
