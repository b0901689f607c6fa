# Wide districts only allow a chain of returns in some orders.

type t0
type t1
center c0

station s0 in c0
station s1 in c0
station s2 in c0
station s3 in c0
station s4 in c0
station s5 in c0
station s6 in c0
station s7 in c0
station s8 in c0
station s9 in c0

road s1 to s0 takes 6
road s2 to s1 takes 11
road s3 to s1 takes 6
road s4 to s3 takes 8
road s5 to s3 takes 3
road s6 to s4 takes 5
road s7 to s6 takes 9
road s8 to s7 takes 5
road s9 to s7 takes 6

engine e0-0 t0 at s0
engine e1-0 t0 at s1
engine e1-1 t0 at s1
engine e1-2 t0 at s1
engine e2-0 t0 at s2
engine e2-1 t0 at s2
engine e3-0 t0 at s3
engine e3-1 t0 at s3
engine e4-0 t0 at s4
engine e4-1 t0 at s4
engine e5-0 t0 at s5
engine e5-1 t0 at s5
engine e5-2 t0 at s5
engine e6-0 t0 at s6
engine e6-1 t0 at s6
engine e7-0 t0 at s7
engine e7-1 t0 at s7
engine e8-0 t0 at s8
engine e8-1 t0 at s8
engine e9-0 t0 at s9
engine e9-1 t0 at s9
engine e9-2 t0 at s9

district d0 wants 1 t0 at s0 rank 2
district d1 wants 3 t0 at s1 rank 1
district d2 wants 2 t0 at s2 rank 1
district d3 wants 2 t0,t1 at s3 rank 2
district d4 wants 2 t0,t1 at s4 rank 2
district d5 wants 3 t0,t1 at s5 rank 1
district d6 wants 1 t0 at s6 rank 3
district d7 wants 2 t0,t1 at s7 rank 2
district d8 wants 2 t0,t1 at s8 rank 2
district d9 needs 3 t0,t1 at s9
district d10 wants 6 t0,t1 at s0,s3,s6,s8 rank 2
district d11 wants 16 t0,t1 at s1,s3,s4,s6,s7,s8,s9 rank 2
district d12 needs 10 t0,t1 at s2,s5,s6,s9
district d13 needs 8 t0 at s5,s7,s9

longest-move 23
longest-chain 2

fire f0 needs 1 t0,t1 at 16 past s2 from 39 to 74
fire f1 needs 1 t0,t1 at 9 past s1 from 147 to 234
fire f2 needs 3 t0,t1 at 7 past s0 from 82 to 800
fire f3 needs 1 t0,t1 at 9 past s9 from 35 to 61
fire f4 needs 1 t0,t1 at 14 past s5 from 137 to 800
service e7-1 at 46 takes 51
service e4-1 at 6 takes 58
