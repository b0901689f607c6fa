# It takes several crews' returns together to do a loan's job.

type t0
type t1
center c0
center c1

station s0 in c1
station s1 in c1
station s2 in c0
station s3 in c0
station s4 in c0
station s5 in c1
station s6 in c0
station s7 in c1
station s8 in c1

road s1 to s0 takes 10
road s2 to s1 takes 12
road s3 to s1 takes 4
road s4 to s2 takes 3
road s5 to s4 takes 10
road s6 to s4 takes 7
road s7 to s6 takes 11
road s8 to s7 takes 10

engine e0-0 t0 at s0
engine e1-0 t0 at s1
engine e1-1 t0 at s1
engine e2-0 t0 at s2
engine e3-0 t0 at s3
engine e3-1 t0 at s3
engine e3-2 t0 at s3
engine e4-0 t0 at s4
engine e4-1 t0 at s4
engine e4-2 t0 at s4
engine e5-0 t0 at s5
engine e6-0 t0 at s6
engine e6-1 t0 at s6
engine e7-0 t0 at s7
engine e7-1 t0 at s7
engine e8-0 t0 at s8

district d0 wants 1 t0,t1 at s0 rank 1
district d1 wants 2 t0 at s1 rank 2
district d2 wants 1 t0,t1 at s2 rank 2
district d3 wants 3 t0,t1 at s3 rank 1
district d4 needs 3 t0,t1 at s4
district d5 needs 1 t0,t1 at s5
district d6 wants 2 t0 at s6 rank 1
district d7 wants 2 t0,t1 at s7 rank 3
district d8 wants 1 t0,t1 at s8 rank 3
district d9 wants 4 t0,t1 at s0,s5,s7 rank 2
district d10 wants 2 t0,t1 at s5,s8 rank 2
district d11 wants 1 t0,t1 at s0 rank 2
district d12 needs 5 t0,t1 at s3,s6

longest-move 21
longest-chain 4

fire f0 needs 3 t0,t1 at 19 past s6 from 146 to 800
fire f1 needs 1 t0,t1 at 3 past s3 from 2 to 111
fire f2 needs 1 t0,t1 at 9 past s2 from 40 to 800
