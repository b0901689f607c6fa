# Wide districts only allow a chain of returns in some orders.

type t0
type t1
center c0
center c1

station s0 in c0
station s1 in c1
station s2 in c0
station s3 in c1
station s4 in c0
station s5 in c1

road s1 to s0 takes 5
road s2 to s0 takes 6
road s3 to s1 takes 12
road s4 to s2 takes 8
road s5 to s4 takes 9

engine e0-0 t0 at s0
engine e0-1 t0 at s0
engine e1-0 t0 at s1
engine e1-1 t0 at s1
engine e2-0 t0 at s2
engine e2-1 t0 at s2
engine e3-0 t0 at s3
engine e3-1 t0 at s3
engine e3-2 t0 at s3
engine e4-0 t0 at s4
engine e4-1 t0 at s4
engine e4-2 t0 at s4
engine e5-0 t0 at s5

district d0 needs 2 t0 at s0
district d1 wants 2 t0 at s1 rank 1
district d2 wants 2 t0,t1 at s2 rank 3
district d3 wants 3 t0,t1 at s3 rank 3
district d4 wants 3 t0,t1 at s4 rank 1
district d5 wants 1 t0,t1 at s5 rank 2
district d6 needs 1 t0,t1 at s0
district d7 wants 4 t0,t1 at s3,s5 rank 3

longest-move 17
longest-chain 4

fire f0 needs 2 t0,t1 at 15 past s5 from 40 to 800
fire f1 needs 1 t0,t1 at 7 past s4 from 65 to 170
fire f2 needs 1 t0,t1 at 8 past s4 from 14 to 99
fire f3 needs 1 t0,t1 at 11 past s3 from 20 to 126
service e1-1 at 105 takes 36
service e0-0 at 5 takes 89
