# Borrowed crews in one center end up waiting for each other.

type t0
type t1
center c0
center c1
center c2

station s0 in c2
station s1 in c0
station s2 in c1
station s3 in c1
station s4 in c1
station s5 in c1
station s6 in c2

road s1 to s0 takes 10
road s2 to s1 takes 5
road s3 to s2 takes 5
road s4 to s3 takes 8
road s5 to s4 takes 12
road s6 to s5 takes 11
road s6 to s1 takes 10

engine e0-0 t0 at s0
engine e1-0 t0 at s1
engine e2-0 t1 at s2
engine e3-0 t1 at s3
engine e4-0 t1 at s4
engine e5-0 t0 at s5
engine e6-0 t0 at s6

district d3 needs 1 t0,t1 at s3
district d4 needs 1 t0,t1 at s4
district d5 needs 1 t0,t1 at s5
district d6 needs 1 t0,t1 at s6
district d7 needs 1 t0 at s3,s5
district d8 needs 2 t0,t1 at s2,s3,s5
district d9 needs 2 t1 at s3,s4,s5

longest-move 16
longest-chain 3

fire f0 needs 2 t0,t1 at 5 past s5 from 33 to 500
fire f1 needs 2 t0,t1 at 5 past s4 from 20 to 113
fire f2 needs 1 t0 at 5 past s0 from 12 to 117
