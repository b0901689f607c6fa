# d1 is waiting for a return. The quickest other engine would keep a spare crew, but e3-1 wouldn't.

type t0
type t1
center c0
center c1
center c2

station s0 in c2
station s1 in c1
station s2 in c2
station s3 in c1
station s4 in c2

road s1 to s0 takes 5
road s2 to s0 takes 4
road s3 to s2 takes 5
road s4 to s3 takes 4

engine e0-0 t0 at s0
engine e1-0 t0 at s1
engine e1-1 t0 at s1
engine e2-0 t0 at s2
engine e2-1 t0 at s2
engine e2-2 t0 at s2
engine e3-0 t0 at s3
engine e3-1 t0 at s3
engine e4-0 t0 at s4

district d0 wants 1 t0 at s0 rank 3
district d1 wants 1 t0,t1 at s1 rank 1
district d2 needs 3 t0,t1 at s2
district d3 wants 1 t0,t1 at s3 rank 2
district d4 needs 1 t0,t1 at s4
district d5 needs 4 t0 at s2,s4
district d6 wants 2 t0,t1 at s0,s4 rank 1

longest-move 24
longest-chain 3

fire f0 needs 3 t0,t1 at 5 past s3 from 143 to 234
fire f1 needs 1 t0,t1 at 5 past s3 from 100 to 800
