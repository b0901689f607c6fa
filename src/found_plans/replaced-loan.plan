# A return replaces the loan of an engine that a lower district relies on.

type t0
type t1
center c0
center c1

station s0 in c1
station s1 in c0
station s2 in c1
station s3 in c1
station s4 in c0
station s5 in c1
station s6 in c0
station s7 in c1

road s1 to s0 takes 6
road s2 to s0 takes 9
road s3 to s2 takes 11
road s4 to s2 takes 6
road s5 to s3 takes 11
road s6 to s5 takes 10
road s7 to s6 takes 7

engine e0-0 t0 at s0
engine e1-0 t1 at s1
engine e1-1 t0 at s1
engine e1-2 t1 at s1
engine e2-0 t1 at s2
engine e3-0 t1 at s3
engine e3-1 t0 at s3
engine e4-0 t1 at s4
engine e4-1 t0 at s4
engine e4-2 t1 at s4
engine e5-0 t0 at s5
engine e5-1 t0 at s5
engine e6-0 t1 at s6
engine e7-0 t0 at s7

district d0 wants 1 t0,t1 at s0 rank 3
district d1 wants 2 t1 at s1 rank 3
district d2 needs 1 t0,t1 at s2
district d3 wants 2 t0,t1 at s3 rank 2
district d4 wants 2 t1 at s4 rank 1
district d5 needs 2 t0,t1 at s5
district d6 wants 1 t1 at s6 rank 1
district d7 wants 1 t0 at s7 rank 1
district d8 wants 2 t1 at s2,s3 rank 1
district d9 wants 2 t1 at s2,s3 rank 3
district d10 needs 3 t0,t1 at s0,s2,s7
district d11 wants 1 t0,t1 at s0 rank 1

longest-move 23
longest-chain 3

fire f0 needs 3 t0,t1 at 5 past s2 from 62 to 800
fire f1 needs 1 t0,t1 at 5 past s2 from 147 to 258
fire f2 needs 1 t0,t1 at 10 past s1 from 62 to 105
fire f3 needs 3 t0,t1 at 17 past s5 from 36 to 72
fire f4 needs 1 t0,t1 at 17 past s4 from 12 to 51
