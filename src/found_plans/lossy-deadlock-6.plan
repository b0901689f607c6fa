# Over bad links, this once ended in a deadlock, with crews still away.

type t0
type t1
center c0
center c1
center c2
center c3

station s0 in c0
station s1 in c1
station s2 in c2
station s3 in c3
station s4 in c0
station s5 in c1
station s6 in c2
station s7 in c3

road s1 to s0 takes 6
road s2 to s0 takes 14
road s3 to s0 takes 15
road s3 to s2 takes 8
road s4 to s1 takes 1
road s4 to s2 takes 2
road s5 to s0 takes 15
road s5 to s4 takes 11
road s6 to s2 takes 7
road s7 to s2 takes 3
road s7 to s1 takes 5

engine e0-0 t1 at s0
engine e1-0 t0 at s1
engine e2-0 t1 at s2
engine e3-0 t0 at s3
engine e4-0 t0 at s4
engine e5-0 t0 at s5
engine e6-0 t0 at s6
engine e6-1 t0 at s6

district d0 needs 2 t0,t1 at s0,s4
district d1 wants 1 t1 at s1
district d2 needs 1 t1 at s2,s6
district d3 needs 1 t0,t1 at s3,s7
district d4 wants 1 t1 at s4
district d5 needs 1 t0,t1 at s5
district d6 needs 1 t0,t1 at s6
district d7 wants 1 t0,t1 at s7
district d8 needs 1 t0,t1 at s0
district d9 needs 1 t0 at s1

longest-move 23
longest-chain 2

fire f0 needs 1 t1 at 6 past s0 from 79 to 147
fire f1 needs 1 t1 at 16 past s4 from 28 to 113
fire f2 needs 2 t0,t1 at 14 past s7 from 23 to 77
fire f3 needs 1 t1 at 8 past s2 from 29 to 109
fire f4 needs 4 t1 at 6 past s1 from 79 to 114
outage c0 from 94 to 104
