# Wide districts only allow a chain of returns in some orders.

type t0
type t1
center c0
center c1

station s0 in c0
station s1 in c1
station s2 in c1
station s3 in c0
station s4 in c0
station s5 in c0
station s6 in c0
station s7 in c1
station s8 in c0

road s1 to s0 takes 11
road s2 to s0 takes 8
road s3 to s2 takes 12
road s4 to s3 takes 9
road s5 to s3 takes 5
road s6 to s5 takes 7
road s7 to s5 takes 5
road s8 to s7 takes 5

engine e0-0 t0 at s0
engine e0-1 t0 at s0
engine e1-0 t1 at s1
engine e1-1 t0 at s1
engine e1-2 t0 at s1
engine e2-0 t1 at s2
engine e2-1 t1 at s2
engine e2-2 t1 at s2
engine e3-0 t1 at s3
engine e3-1 t1 at s3
engine e4-0 t1 at s4
engine e4-1 t1 at s4
engine e5-0 t1 at s5
engine e5-1 t1 at s5
engine e6-0 t0 at s6
engine e7-0 t0 at s7
engine e8-0 t1 at s8

district d0 wants 2 t0,t1 at s0 rank 1
district d1 wants 3 t0,t1 at s1 rank 2
district d2 wants 3 t0,t1 at s2 rank 3
district d3 needs 2 t0,t1 at s3
district d4 wants 1 t0,t1 at s4 rank 1
district d5 wants 2 t0,t1 at s5 rank 3
district d6 wants 1 t0,t1 at s6 rank 3
district d7 wants 1 t0,t1 at s7 rank 2
district d8 wants 1 t0,t1 at s8 rank 1
district d9 needs 3 t0,t1 at s2,s7
district d10 wants 8 t0,t1 at s0,s3,s4,s5 rank 2

longest-move 20
longest-chain 4

fire f0 needs 3 t0,t1 at 8 past s0 from 77 to 130
service e7-0 at 69 takes 39
service e1-2 at 16 takes 67
