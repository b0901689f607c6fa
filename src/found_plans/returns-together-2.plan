# It takes several crews' returns together to do a loan's job.

type t0
type t1
center c0
center c1

station s0 in c0
station s1 in c0
station s2 in c1
station s3 in c1
station s4 in c0
station s5 in c0
station s6 in c0
station s7 in c0
station s8 in c1

road s1 to s0 takes 4
road s2 to s0 takes 8
road s3 to s1 takes 11
road s4 to s2 takes 10
road s5 to s4 takes 9
road s6 to s5 takes 6
road s7 to s5 takes 12
road s8 to s7 takes 3

engine e0-0 t0 at s0
engine e0-1 t0 at s0
engine e1-0 t0 at s1
engine e1-1 t0 at s1
engine e2-0 t0 at s2
engine e2-1 t0 at s2
engine e3-0 t0 at s3
engine e3-1 t0 at s3
engine e4-0 t0 at s4
engine e5-0 t0 at s5
engine e5-1 t0 at s5
engine e5-2 t0 at s5
engine e6-0 t0 at s6
engine e6-1 t0 at s6
engine e7-0 t0 at s7
engine e7-1 t0 at s7
engine e8-0 t0 at s8
engine e8-1 t0 at s8

district d0 needs 2 t0 at s0
district d1 needs 2 t0 at s1
district d2 wants 2 t0,t1 at s2 rank 2
district d3 wants 2 t0,t1 at s3 rank 2
district d4 wants 1 t0,t1 at s4 rank 3
district d5 wants 2 t0 at s5 rank 2
district d6 needs 1 t0,t1 at s6
district d7 wants 2 t0 at s7 rank 2
district d8 wants 2 t0,t1 at s8 rank 1
district d9 wants 4 t0 at s2,s8 rank 1
district d10 needs 4 t0,t1 at s3,s8
district d11 wants 8 t0,t1 at s0,s4,s5,s6 rank 2
district d12 wants 4 t0,t1 at s0,s6 rank 3

longest-move 25
longest-chain 2

fire f0 needs 1 t0,t1 at 4 past s3 from 20 to 68
fire f1 needs 3 t0,t1 at 9 past s3 from 82 to 800
fire f2 needs 2 t0,t1 at 11 past s5 from 115 to 800
fire f3 needs 1 t0,t1 at 13 past s7 from 111 to 800
fire f4 needs 3 t0,t1 at 13 past s3 from 88 to 800
fire f5 needs 1 t0,t1 at 15 past s1 from 73 to 191
