# Borrowed crews in two centers end up waiting for each other.

type t0
type t1
center c0
center c1

station s0 in c0
station s1 in c1
station s2 in c1
station s3 in c0
station s4 in c1
station s5 in c1
station s6 in c1
station s7 in c1

road s1 to s0 takes 12
road s2 to s1 takes 4
road s3 to s2 takes 12
road s4 to s3 takes 6
road s5 to s4 takes 9
road s6 to s5 takes 6
road s7 to s6 takes 6

engine e0-0 t0 at s0
engine e1-0 t1 at s1
engine e2-0 t0 at s2
engine e3-0 t1 at s3
engine e4-0 t0 at s4
engine e5-0 t0 at s5
engine e6-0 t1 at s6
engine e7-0 t1 at s7

district d1 needs 1 t0,t1 at s1
district d2 needs 1 t0,t1 at s2
district d3 needs 1 t0,t1 at s3
district d4 needs 1 t0,t1 at s4
district d6 needs 1 t0,t1 at s6
district d9 needs 3 t1 at s1,s4,s6,s7
district d10 needs 1 t1 at s1,s2,s5

longest-move 13
longest-chain 4

fire f0 needs 2 t0,t1 at 5 past s6 from 45 to 500
fire f1 needs 1 t1 at 5 past s0 from 5 to 89
fire f2 needs 1 t0,t1 at 5 past s7 from 14 to 115
