# Over bad links, this once ended in a deadlock, with crews still away.

type t0
type t1
center c0

station s0 in c0
station s1 in c0
station s2 in c0
station s3 in c0
station s4 in c0
station s5 in c0
station s6 in c0
station s7 in c0

road s1 to s0 takes 4
road s2 to s0 takes 9
road s3 to s0 takes 7
road s4 to s1 takes 15
road s4 to s2 takes 7
road s5 to s2 takes 13
road s5 to s3 takes 12
road s6 to s5 takes 1
road s6 to s5 takes 7
road s7 to s0 takes 8

engine e0-0 t0 at s0
engine e1-0 t1 at s1
engine e1-1 t1 at s1
engine e2-0 t0 at s2
engine e3-0 t1 at s3
engine e3-1 t0 at s3
engine e4-0 t0 at s4
engine e6-0 t0 at s6
engine e7-0 t1 at s7

district d0 wants 1 t1 at s0
district d1 needs 1 t0,t1 at s1
district d2 wants 1 t1 at s2
district d3 needs 1 t1 at s3
district d4 needs 1 t0,t1 at s4
district d5 wants 1 t1 at s5
district d6 needs 1 t0,t1 at s6
district d7 needs 1 t1 at s7
district d8 needs 1 t0 at s0,s1
district d9 needs 1 t0,t1 at s1

longest-move 21
longest-chain 3

fire f0 needs 1 t0,t1 at 11 past s2 from 38 to 135
fire f1 needs 4 t0 at 19 past s4 from 79 to 112
fire f2 needs 2 t0,t1 at 16 past s6 from 98 to 158
fire f3 needs 4 t1 at 16 past s7 from 93 to 104
fire f4 needs 1 t0,t1 at 15 past s2 from 76 to 116
fire f5 needs 2 t0 at 16 past s3 from 3 to 109
