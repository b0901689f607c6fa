# Borrowed crews in three or four centers end up waiting for each other.

type t0
type t1
center c0
center c1
center c2
center c3

station s0 in c2
station s1 in c0
station s2 in c1
station s3 in c2
station s4 in c2
station s5 in c1
station s6 in c3
station s7 in c1

road s1 to s0 takes 3
road s2 to s0 takes 8
road s3 to s1 takes 10
road s4 to s3 takes 10
road s5 to s3 takes 11
road s6 to s4 takes 5
road s7 to s6 takes 3

engine e0-0 t0 at s0
engine e1-0 t0 at s1
engine e1-1 t0 at s1
engine e2-0 t0 at s2
engine e2-1 t0 at s2
engine e2-2 t0 at s2
engine e3-0 t0 at s3
engine e3-1 t0 at s3
engine e4-0 t0 at s4
engine e4-1 t0 at s4
engine e4-2 t0 at s4
engine e5-0 t0 at s5
engine e5-1 t0 at s5
engine e6-0 t0 at s6
engine e7-0 t0 at s7

district d0 wants 1 t0,t1 at s0 rank 3
district d1 wants 2 t0 at s1 rank 2
district d2 wants 2 t0,t1 at s2 rank 2
district d3 wants 2 t0 at s3 rank 3
district d4 needs 2 t0,t1 at s4
district d5 wants 2 t0 at s5 rank 1
district d6 wants 1 t0,t1 at s6 rank 2
district d7 wants 1 t0 at s7 rank 1
district d8 wants 2 t0 at s1 rank 1
district d9 wants 3 t0 at s4 rank 2
district d10 needs 3 t0 at s0,s3
district d11 needs 5 t0 at s2,s5

longest-move 25
longest-chain 2

fire f0 needs 1 t0,t1 at 13 past s2 from 14 to 28
fire f1 needs 3 t0,t1 at 6 past s6 from 109 to 160
fire f2 needs 2 t0,t1 at 3 past s7 from 31 to 139
fire f3 needs 1 t0,t1 at 4 past s4 from 34 to 800
fire f4 needs 3 t0,t1 at 7 past s2 from 122 to 800
fire f5 needs 1 t0,t1 at 16 past s0 from 117 to 180
