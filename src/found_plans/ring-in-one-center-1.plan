# Borrowed crews in one center end up waiting for each other.

type t0
type t1
center c0
center c1
center c2

station s0 in c0
station s1 in c2
station s2 in c0
station s3 in c2
station s4 in c2

road s1 to s0 takes 9
road s2 to s1 takes 12
road s3 to s2 takes 12
road s4 to s3 takes 9

engine e0-0 t0 at s0
engine e0-1 t0 at s0
engine e1-0 t0 at s1
engine e1-1 t1 at s1
engine e2-0 t0 at s2
engine e2-1 t0 at s2
engine e3-0 t0 at s3
engine e4-0 t1 at s4

district d1 needs 1 t0 at s1
district d2 needs 1 t0,t1 at s2
district d3 needs 1 t0,t1 at s3
district d4 needs 1 t0,t1 at s4
district d5 needs 1 t1 at s1,s3

longest-move 16
longest-chain 4

fire f0 needs 1 t0,t1 at 5 past s0 from 58 to 500
fire f1 needs 2 t0 at 5 past s1 from 29 to 103
fire f2 needs 1 t0,t1 at 5 past s4 from 15 to 104
fire f3 needs 1 t0 at 5 past s4 from 22 to 119
