# A crew could stay behind to cover for another that's being forced home.

type t0
type t1
type t2
center c0

station s0 in c0
station s1 in c0
station s2 in c0
station s3 in c0
station s4 in c0
station s5 in c0
station s6 in c0
station s7 in c0
station s8 in c0
station s9 in c0
station s10 in c0

road s1 to s0 takes 9
road s2 to s0 takes 8
road s3 to s1 takes 10
road s4 to s2 takes 4
road s5 to s4 takes 6
road s6 to s5 takes 10
road s7 to s5 takes 9
road s8 to s6 takes 9
road s9 to s8 takes 9
road s10 to s9 takes 4

engine e0 t2 at s0
engine e1 t1 at s1
engine e2 t0 at s2
engine e3 t2 at s3
engine e4 t0 at s4
engine e5 t1 at s5
engine e6 t2 at s6
engine e7 t1 at s7
engine e8 t0 at s8
engine e9 t2 at s9
engine e10 t1 at s10

district d1 wants 1 t1,t2,t1 at s1 rank 3
district d3 wants 1 t2,t0,t1 at s3 rank 1
district d4 wants 1 t0,t0,t2 at s4 rank 3
district d5 wants 1 t1,t2,t1 at s5 rank 2
district d6 wants 1 t2,t0,t0 at s6 rank 2
district d7 wants 1 t1,t2,t1 at s7 rank 1
district d8 wants 1 t0,t2,t2 at s8 rank 1
district d9 wants 1 t2,t2,t0 at s9 rank 3
district w0 wants 4 t1,t2 at s1,s2,s4,s5,s7,s9 rank 1
district w1 wants 1 t1,t1 at s1,s5 rank 1
district w2 wants 2 t0,t1 at s1,s3,s8 rank 3
district w3 wants 4 t1,t2 at s0,s2,s3,s4,s6,s7 rank 1
district w4 wants 3 t1,t2 at s1,s2,s4,s5,s7,s10 rank 2

longest-move 14
longest-chain 4

fire f0 needs 1 t0,t1,t2 at 5 past s0 from 10 to 500
fire f1 needs 1 t0,t1,t2 at 5 past s10 from 20 to 500
fire f2 needs 1 t0,t1,t2 at 5 past s0 from 10 to 500
