# A gap's chain passes along a district, and each link is relieved within it.

type t0
type t1
type t2
center c0

station s0 in c0
station s1 in c0
station s2 in c0
station s3 in c0
station s4 in c0
station s5 in c0
station s6 in c0
station s7 in c0
station s8 in c0
station s9 in c0

road s1 to s0 takes 7
road s2 to s0 takes 9
road s3 to s2 takes 8
road s4 to s2 takes 9
road s5 to s3 takes 11
road s6 to s4 takes 8
road s7 to s5 takes 5
road s8 to s6 takes 7
road s9 to s8 takes 5

engine e0 t1 at s0
engine e1 t1 at s1
engine e2 t1 at s2
engine e3 t1 at s3
engine e4 t0 at s4
engine e5 t1 at s5
engine e6 t0 at s6
engine e7 t1 at s7
engine e8 t1 at s8
engine e9 t0 at s9

district d1 needs 1 t1,t1,t1 at s1
district d3 needs 1 t1,t1,t2 at s3
district d4 needs 1 t0,t1,t2 at s4
district d5 needs 1 t1,t0,t2 at s5
district d6 needs 1 t0,t0,t1 at s6
district d7 needs 1 t1,t2,t1 at s7
district d8 needs 1 t1,t2,t0 at s8
district d9 needs 1 t0,t2,t0 at s9
district w0 needs 4 t1,t2 at s2,s3,s4,s5,s6,s7,s8
district w1 needs 2 t0,t2 at s0,s3,s4,s5,s6,s9

longest-move 11
longest-chain 4

fire f0 needs 1 t0,t1,t2 at 5 past s7 from 10 to 500
