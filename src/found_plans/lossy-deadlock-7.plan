# Over bad links, this once ended in a deadlock, with crews still away.

type t0
type t1
center c0
center c1
center c2

station s0 in c0
station s1 in c1
station s2 in c2
station s3 in c0
station s4 in c1
station s5 in c2
station s6 in c0
station s7 in c1

road s1 to s0 takes 10
road s2 to s1 takes 4
road s3 to s0 takes 7
road s3 to s2 takes 9
road s4 to s0 takes 3
road s4 to s0 takes 9
road s5 to s2 takes 3
road s6 to s1 takes 11
road s7 to s4 takes 2

engine e0-0 t0 at s0
engine e1-0 t0 at s1
engine e3-0 t1 at s3
engine e4-0 t1 at s4
engine e4-1 t0 at s4
engine e6-0 t1 at s6
engine e7-0 t0 at s7

district d0 needs 1 t0 at s0,s3
district d1 needs 1 t0,t1 at s1
district d2 wants 1 t0,t1 at s2,s5
district d3 needs 2 t0,t1 at s3,s6
district d4 needs 1 t1 at s4
district d5 wants 1 t0 at s5
district d6 needs 1 t1 at s6
district d7 wants 1 t1 at s7
district d8 needs 1 t0 at s0
district d9 needs 1 t0 at s1

longest-move 12
longest-chain 5

fire f0 needs 1 t0,t1 at 19 past s4 from 5 to 46
fire f1 needs 1 t1 at 18 past s7 from 53 to 102
fire f2 needs 1 t0,t1 at 20 past s2 from 53 to 122
fire f3 needs 2 t0,t1 at 17 past s3 from 91 to 192
fire f4 needs 4 t0,t1 at 1 past s7 from 94 to 160
fire f5 needs 1 t0,t1 at 6 past s5 from 38 to 130
