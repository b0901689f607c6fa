# Borrowed crews in two centers end up waiting for each other.

type t0
type t1
center c0
center c1
center c2

station s0 in c0
station s1 in c1
station s2 in c2
station s3 in c0
station s4 in c0
station s5 in c2
station s6 in c2

road s1 to s0 takes 7
road s2 to s1 takes 10
road s3 to s2 takes 4
road s4 to s3 takes 4
road s5 to s4 takes 4
road s5 to s1 takes 10
road s6 to s5 takes 11

engine e0-0 t1 at s0
engine e1-0 t1 at s1
engine e2-0 t0 at s2
engine e3-0 t0 at s3
engine e5-0 t0 at s5
engine e6-0 t0 at s6

district d1 needs 1 t0,t1 at s1
district d2 needs 1 t0,t1 at s2
district d3 needs 1 t0,t1 at s3
district d5 needs 1 t0,t1 at s5
district d7 needs 1 t0,t1 at s2,s5

longest-move 16
longest-chain 4

fire f0 needs 2 t0,t1 at 5 past s4 from 56 to 500
fire f1 needs 1 t0,t1 at 5 past s6 from 36 to 117
fire f2 needs 1 t0,t1 at 5 past s6 from 4 to 117
fire f3 needs 2 t0,t1 at 5 past s2 from 51 to 102
