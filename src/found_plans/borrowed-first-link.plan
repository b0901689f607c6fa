# A chain's first link becomes a borrowed crew while the rest still wait.

type t0
type t1
type t2
center c0
center c1
center c2

station s0 in c0
station s1 in c2
station s2 in c2
station s3 in c1
station s4 in c2
station s5 in c2
station s6 in c1
station s7 in c1
station s8 in c1
station s9 in c0
station s10 in c2

road s1 to s0 takes 8
road s2 to s1 takes 12
road s3 to s2 takes 6
road s4 to s3 takes 9
road s5 to s3 takes 8
road s6 to s4 takes 4
road s7 to s5 takes 10
road s8 to s6 takes 9
road s9 to s7 takes 5
road s10 to s9 takes 7

engine e0 t2 at s0
engine e1 t2 at s1
engine e2 t1 at s2
engine e3 t0 at s3
engine e4 t0 at s4
engine e5 t1 at s5
engine e6 t0 at s6
engine e7 t1 at s7
engine e8 t1 at s8
engine e9 t2 at s9
engine e10 t0 at s10

district d0 needs 1 t2,t1,t1 at s0
district d1 needs 1 t2,t1,t0 at s1
district d2 needs 1 t1,t2,t0 at s2
district d3 needs 1 t0,t0,t2 at s3
district d5 needs 1 t1,t2,t1 at s5
district d6 needs 1 t0,t1,t0 at s6
district d7 needs 1 t1,t2,t0 at s7
district d8 needs 1 t1,t0,t2 at s8
district d9 needs 1 t2,t0,t2 at s9
district w0 needs 1 t0,t2 at s3,s6,s7,s8
district w1 needs 3 t1,t0 at s6,s7,s8
district w2 needs 1 t0,t0 at s3,s7,s8
district w3 needs 2 t0,t1 at s1,s4,s5,s10
district w4 needs 1 t0,t2 at s2,s4

longest-move 15
longest-chain 5

fire f0 needs 1 t0,t1,t2 at 5 past s3 from 21 to 500
