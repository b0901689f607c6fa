# Over bad links, this once ended in a deadlock, with crews still away.

type t0
type t1
center c0

station s0 in c0
station s1 in c0
station s2 in c0
station s3 in c0
station s4 in c0
station s5 in c0
station s6 in c0

road s1 to s0 takes 7
road s2 to s1 takes 7
road s3 to s0 takes 10
road s4 to s2 takes 14
road s4 to s3 takes 12
road s6 to s2 takes 1
road s6 to s5 takes 12

engine e1-0 t0 at s1
engine e2-0 t0 at s2
engine e3-0 t0 at s3
engine e3-1 t0 at s3
engine e4-0 t1 at s4
engine e5-0 t0 at s5
engine e6-0 t0 at s6

district d0 wants 1 t1 at s0
district d1 needs 1 t0,t1 at s1
district d2 needs 1 t0,t1 at s2
district d3 needs 1 t0,t1 at s3
district d4 needs 1 t0,t1 at s4
district d5 needs 1 t0,t1 at s5
district d6 needs 1 t0,t1 at s6
district d7 wants 1 t0 at s0
district d8 wants 1 t1 at s1

longest-move 15
longest-chain 3

fire f0 needs 4 t0,t1 at 4 past s3 from 88 to 105
fire f1 needs 1 t0,t1 at 14 past s1 from 27 to 33
fire f2 needs 2 t0,t1 at 6 past s6 from 26 to 38
fire f3 needs 4 t0 at 20 past s3 from 111 to 161
fire f4 needs 2 t0,t1 at 14 past s3 from 42 to 161
