# Borrowed crews in three or four centers end up waiting for each other.

type t0
type t1
center c0
center c1
center c2
center c3

station s0 in c1
station s1 in c3
station s2 in c1
station s3 in c3
station s4 in c2
station s5 in c1
station s6 in c0
station s7 in c0

road s1 to s0 takes 7
road s2 to s1 takes 10
road s3 to s1 takes 5
road s4 to s2 takes 11
road s5 to s3 takes 9
road s6 to s5 takes 5
road s7 to s5 takes 8

engine e0-0 t0 at s0
engine e0-1 t0 at s0
engine e1-0 t0 at s1
engine e2-0 t0 at s2
engine e3-0 t0 at s3
engine e4-0 t0 at s4
engine e4-1 t0 at s4
engine e5-0 t0 at s5
engine e6-0 t0 at s6
engine e6-1 t0 at s6
engine e7-0 t0 at s7

district d0 wants 2 t0,t1 at s0 rank 1
district d1 wants 1 t0,t1 at s1 rank 1
district d2 needs 1 t0 at s2
district d3 wants 1 t0,t1 at s3 rank 2
district d4 wants 2 t0,t1 at s4 rank 1
district d5 wants 1 t0,t1 at s5 rank 3
district d6 wants 2 t0 at s6 rank 1
district d7 wants 1 t0,t1 at s7 rank 3
district d8 wants 3 t0 at s6,s7 rank 2
district d9 wants 2 t0,t1 at s0 rank 1
district d10 wants 1 t0,t1 at s1,s3 rank 2
district d11 needs 1 t0 at s1

longest-move 20
longest-chain 4

fire f0 needs 3 t0,t1 at 6 past s1 from 62 to 800
fire f1 needs 2 t0,t1 at 3 past s1 from 50 to 110
