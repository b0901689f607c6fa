# A return frees a crew that could also have gone without it.

type t0
type t1
center c0

station s0 in c0
station s1 in c0
station s2 in c0
station s3 in c0
station s4 in c0

road s1 to s0 takes 8
road s2 to s1 takes 10
road s3 to s2 takes 8
road s4 to s3 takes 10

engine e0-0 t0 at s0
engine e1-0 t0 at s1
engine e2-0 t0 at s2
engine e2-1 t0 at s2
engine e3-0 t0 at s3
engine e3-1 t0 at s3
engine e4-0 t0 at s4
engine e4-1 t0 at s4

district d0 wants 1 t0,t1 at s0 rank 3
district d1 needs 1 t0 at s1
district d2 needs 1 t0,t1 at s2
district d3 wants 2 t0,t1 at s3 rank 2
district d4 wants 2 t0 at s4 rank 2
district d5 wants 2 t0,t1 at s1,s2 rank 3

longest-move 19
longest-chain 3

fire f0 needs 1 t0,t1 at 7 past s4 from 127 to 191
fire f1 needs 2 t0,t1 at 10 past s4 from 90 to 800
fire f2 needs 1 t0,t1 at 11 past s1 from 103 to 180
fire f3 needs 2 t0,t1 at 17 past s3 from 10 to 800
fire f4 needs 1 t0,t1 at 13 past s2 from 124 to 232
fire f5 needs 3 t0,t1 at 10 past s1 from 57 to 800
