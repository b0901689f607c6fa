# Over bad links, this once ended in a deadlock, with crews still away.

type t0
type t1
center c0
center c1

station s0 in c0
station s1 in c1
station s2 in c0
station s3 in c1
station s4 in c0
station s5 in c1
station s6 in c0

road s1 to s0 takes 12
road s2 to s0 takes 12
road s3 to s1 takes 7
road s3 to s0 takes 5
road s4 to s1 takes 2
road s5 to s1 takes 6
road s6 to s4 takes 11
road s6 to s1 takes 3

engine e0-0 t1 at s0
engine e0-1 t0 at s0
engine e1-0 t0 at s1
engine e2-0 t0 at s2
engine e3-0 t0 at s3
engine e4-0 t0 at s4
engine e4-1 t0 at s4
engine e5-0 t1 at s5
engine e6-0 t0 at s6
engine e6-1 t0 at s6

district d0 needs 1 t0,t1 at s0
district d1 wants 1 t1 at s1
district d2 wants 1 t1 at s2
district d3 needs 1 t0 at s3,s5
district d4 needs 2 t0,t1 at s4
district d5 needs 1 t0,t1 at s5
district d6 needs 2 t0,t1 at s6
district d7 needs 1 t1 at s0
district d8 wants 1 t1 at s1,s3

longest-move 22
longest-chain 5

fire f0 needs 1 t0,t1 at 20 past s4 from 15 to 119
fire f1 needs 1 t1 at 3 past s0 from 1 to 104
fire f2 needs 4 t0,t1 at 15 past s2 from 97 to 112
fire f3 needs 4 t0,t1 at 1 past s6 from 14 to 78
fire f4 needs 1 t0,t1 at 17 past s4 from 46 to 52
fire f5 needs 4 t0,t1 at 17 past s5 from 108 to 189
fire f6 needs 1 t0,t1 at 12 past s2 from 40 to 147
fire f7 needs 1 t0,t1 at 7 past s5 from 64 to 105
