# Borrowed crews in two centers end up waiting for each other.

type t0
type t1
center c0
center c1

station s0 in c0
station s1 in c1
station s2 in c1
station s3 in c1
station s4 in c1

road s1 to s0 takes 3
road s1 to s0 takes 10
road s2 to s1 takes 10
road s2 to s0 takes 10
road s3 to s2 takes 6
road s4 to s3 takes 7

engine e0-0 t0 at s0
engine e1-0 t1 at s1
engine e2-0 t1 at s2
engine e2-1 t0 at s2
engine e3-0 t0 at s3
engine e4-0 t1 at s4

district d0 needs 1 t0,t1 at s0
district d1 needs 1 t0,t1 at s1
district d2 needs 1 t0 at s2
district d4 needs 1 t0,t1 at s4
district d5 needs 1 t0 at s1,s3

longest-move 15
longest-chain 3

fire f0 needs 1 t1 at 5 past s1 from 55 to 500
fire f1 needs 1 t0 at 5 past s2 from 41 to 85
fire f2 needs 1 t1 at 5 past s0 from 55 to 111
