# A higher gap's chain would also fill a lower gap whose own chain has begun.

type t0
type t1
type t2
center c0
center c1
center c2
center c3

station s0 in c1
station s1 in c0
station s2 in c3
station s3 in c3
station s4 in c3
station s5 in c2
station s6 in c0
station s7 in c2
station s8 in c1

road s1 to s0 takes 7
road s2 to s0 takes 6
road s3 to s1 takes 5
road s4 to s3 takes 5
road s5 to s3 takes 5
road s6 to s5 takes 7
road s7 to s5 takes 8
road s8 to s6 takes 6

engine e0 t0 at s0
engine e1 t0 at s1
engine e2 t0 at s2
engine e3 t1 at s3
engine e4 t2 at s4
engine e5 t0 at s5
engine e6 t1 at s6
engine e7 t1 at s7
engine e8 t1 at s8

district d0 needs 1 t0,t1,t2 at s0
district d1 needs 1 t0,t1,t0 at s1
district d2 needs 1 t0,t0,t0 at s2
district d3 needs 1 t1,t1,t2 at s3
district d4 wants 1 t2,t1,t1 at s4 rank 3
district d5 wants 1 t0,t0,t2 at s5 rank 2
district d6 needs 1 t1,t2,t0 at s6
district d7 needs 1 t1,t0,t2 at s7
district d8 needs 1 t1,t2,t2 at s8
district w0 needs 1 t0,t0 at s0,s8
district w1 needs 1 t2,t0 at s2,s4
district w2 wants 2 t1,t0 at s0,s8 rank 1
district w3 needs 1 t0,t0 at s5,s7

longest-move 10
longest-chain 3

fire f0 needs 1 t0,t1,t2 at 5 past s8 from 22 to 500
