# A crew could stay behind to cover for another that's being forced home.

type t0
type t1
center c0
center c1
center c2

station s0 in c0
station s1 in c1
station s2 in c0
station s3 in c0
station s4 in c1

road s1 to s0 takes 8
road s2 to s1 takes 10
road s3 to s1 takes 7
road s4 to s3 takes 5

engine e0-0 t0 at s0
engine e1-0 t1 at s1
engine e1-1 t0 at s1
engine e2-0 t0 at s2
engine e2-1 t1 at s2
engine e2-2 t0 at s2
engine e3-0 t0 at s3
engine e3-1 t0 at s3
engine e4-0 t1 at s4

district d0 wants 1 t0 at s0 rank 2
district d1 needs 2 t0,t1 at s1
district d2 needs 3 t0,t1 at s2
district d3 wants 2 t0,t1 at s3 rank 3
district d4 needs 1 t1 at s4
district d5 wants 6 t0,t1 at s0,s2,s3 rank 1
district d6 wants 5 t0,t1 at s2,s3 rank 2

longest-move 15
longest-chain 4

fire f0 needs 1 t0,t1 at 10 past s1 from 71 to 155
fire f1 needs 1 t0,t1 at 16 past s1 from 130 to 203
fire f2 needs 3 t0,t1 at 4 past s2 from 119 to 800
