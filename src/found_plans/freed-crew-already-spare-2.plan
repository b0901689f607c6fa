# A return frees a crew that could also have gone without it.

type t0
type t1
center c0

station s0 in c0
station s1 in c0
station s2 in c0
station s3 in c0
station s4 in c0
station s5 in c0
station s6 in c0
station s7 in c0

road s1 to s0 takes 9
road s2 to s0 takes 4
road s3 to s2 takes 10
road s4 to s3 takes 10
road s5 to s4 takes 12
road s6 to s4 takes 6
road s7 to s6 takes 12

engine e0-0 t0 at s0
engine e0-1 t0 at s0
engine e0-2 t0 at s0
engine e1-0 t0 at s1
engine e1-1 t0 at s1
engine e2-0 t0 at s2
engine e2-1 t0 at s2
engine e3-0 t0 at s3
engine e4-0 t0 at s4
engine e5-0 t0 at s5
engine e6-0 t0 at s6
engine e6-1 t0 at s6
engine e7-0 t0 at s7
engine e7-1 t0 at s7

district d0 wants 3 t0,t1 at s0 rank 1
district d1 wants 1 t0,t1 at s1 rank 2
district d2 needs 1 t0 at s2
district d3 needs 1 t0,t1 at s3
district d4 needs 1 t0,t1 at s4
district d5 needs 1 t0 at s5
district d6 needs 2 t0,t1 at s6
district d7 needs 2 t0,t1 at s7

longest-move 24
longest-chain 3

fire f0 needs 2 t0,t1 at 6 past s6 from 49 to 135
fire f1 needs 1 t0,t1 at 10 past s4 from 111 to 201
fire f2 needs 2 t0,t1 at 7 past s3 from 100 to 800
fire f3 needs 1 t0,t1 at 18 past s6 from 145 to 194
fire f4 needs 1 t0,t1 at 9 past s3 from 87 to 800
