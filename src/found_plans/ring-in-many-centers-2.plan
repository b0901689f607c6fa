# Borrowed crews in three or four centers end up waiting for each other.

type t0
type t1
center c0
center c1
center c2
center c3

station s0 in c0
station s1 in c1
station s2 in c2
station s3 in c3
station s4 in c3
station s5 in c0
station s6 in c2
station s7 in c2
station s8 in c1
station s9 in c0

road s1 to s0 takes 5
road s2 to s1 takes 8
road s3 to s2 takes 9
road s4 to s2 takes 8
road s5 to s3 takes 9
road s6 to s5 takes 10
road s7 to s6 takes 12
road s8 to s6 takes 5
road s9 to s7 takes 9

engine e0-0 t0 at s0
engine e0-1 t0 at s0
engine e1-0 t0 at s1
engine e2-0 t0 at s2
engine e3-0 t0 at s3
engine e3-1 t0 at s3
engine e4-0 t0 at s4
engine e4-1 t0 at s4
engine e5-0 t0 at s5
engine e5-1 t0 at s5
engine e6-0 t0 at s6
engine e7-0 t0 at s7
engine e8-0 t0 at s8
engine e8-1 t0 at s8
engine e9-0 t0 at s9
engine e9-1 t0 at s9

district d0 needs 2 t0,t1 at s0
district d1 needs 1 t0,t1 at s1
district d2 wants 1 t0,t1 at s2 rank 1
district d3 needs 2 t0 at s3
district d4 wants 1 t0,t1 at s4 rank 1
district d5 wants 2 t0,t1 at s5 rank 2
district d6 wants 1 t0,t1 at s6 rank 1
district d7 wants 1 t0,t1 at s7 rank 2
district d8 wants 2 t0,t1 at s8 rank 2
district d9 wants 2 t0 at s9 rank 1

longest-move 19
longest-chain 2

fire f0 needs 1 t0,t1 at 19 past s4 from 67 to 161
fire f1 needs 1 t0,t1 at 19 past s5 from 137 to 800
fire f2 needs 3 t0,t1 at 7 past s3 from 126 to 140
fire f3 needs 1 t0,t1 at 18 past s4 from 48 to 151
fire f4 needs 2 t0,t1 at 8 past s2 from 48 to 88
