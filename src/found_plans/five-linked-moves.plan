# Over perfect links, e8-0, e7-1, e3-1 and e4-0 shift in turn, and the last is sent to free e5-0.
# That makes five linked moves, though longest-chain is 4. README.md lists this under its known
# limits.

type t0
type t1
center c0

station s0 in c0
station s1 in c0
station s2 in c0
station s3 in c0
station s4 in c0
station s5 in c0
station s6 in c0
station s7 in c0
station s8 in c0
station s9 in c0

road s1 to s0 takes 11
road s2 to s0 takes 5
road s3 to s2 takes 4
road s4 to s2 takes 12
road s5 to s3 takes 7
road s6 to s4 takes 4
road s7 to s5 takes 4
road s8 to s7 takes 6
road s9 to s8 takes 7

engine e0-0 t0 at s0
engine e1-0 t0 at s1
engine e2-0 t1 at s2
engine e2-1 t0 at s2
engine e3-0 t0 at s3
engine e3-1 t1 at s3
engine e3-2 t1 at s3
engine e4-0 t0 at s4
engine e4-1 t1 at s4
engine e5-0 t0 at s5
engine e6-0 t0 at s6
engine e7-0 t1 at s7
engine e7-1 t1 at s7
engine e7-2 t1 at s7
engine e8-0 t1 at s8
engine e8-1 t0 at s8
engine e9-0 t0 at s9
engine e9-1 t1 at s9

district d0 wants 1 t0 at s0 rank 2
district d1 wants 1 t0 at s1 rank 1
district d2 wants 2 t0,t1 at s2 rank 2
district d3 needs 2 t0,t1 at s3
district d4 wants 2 t0,t1 at s4 rank 1
district d5 wants 1 t0,t1 at s5 rank 2
district d6 wants 1 t0 at s6 rank 2
district d7 wants 3 t0,t1 at s7 rank 3
district d8 wants 2 t0,t1 at s8 rank 3
district d9 wants 1 t0 at s9 rank 3
district d10 wants 4 t0,t1 at s1,s4,s5 rank 2
district d11 wants 7 t1 at s3,s7,s8,s9 rank 3
district d12 wants 4 t0 at s2,s5,s6,s8,s9 rank 2
district d13 wants 5 t0,t1 at s2,s6,s7 rank 1

longest-move 24
longest-chain 4

fire f0 needs 1 t0,t1 at 14 past s8 from 109 to 800
fire f1 needs 3 t0,t1 at 11 past s0 from 98 to 163
fire f2 needs 2 t0,t1 at 4 past s0 from 145 to 183
