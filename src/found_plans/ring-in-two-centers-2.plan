# Borrowed crews in two centers end up waiting for each other.

type t0
type t1
center c0
center c1
center c2

station s0 in c0
station s1 in c0
station s2 in c2
station s3 in c0
station s4 in c2
station s5 in c1
station s6 in c2
station s7 in c1

road s1 to s0 takes 9
road s1 to s0 takes 10
road s2 to s1 takes 8
road s3 to s2 takes 3
road s4 to s3 takes 5
road s4 to s2 takes 10
road s5 to s4 takes 6
road s6 to s5 takes 8
road s7 to s6 takes 3
road s7 to s4 takes 10

engine e0-0 t0 at s0
engine e1-0 t0 at s1
engine e2-0 t0 at s2
engine e3-0 t0 at s3
engine e4-0 t0 at s4
engine e5-0 t0 at s5
engine e6-0 t0 at s6
engine e7-0 t1 at s7

district d1 needs 1 t0,t1 at s1
district d2 needs 1 t0,t1 at s2
district d3 needs 1 t0 at s3
district d4 needs 1 t0 at s4
district d7 needs 1 t0,t1 at s7
district d8 needs 1 t0 at s5,s7
district d10 needs 2 t0 at s2,s6

longest-move 11
longest-chain 4

fire f0 needs 1 t0 at 5 past s2 from 39 to 500
fire f1 needs 1 t1 at 5 past s2 from 0 to 78
fire f2 needs 1 t1 at 5 past s4 from 31 to 93
