# The engines that could replace a chain's relief would come at different times.

type t
center c0
center c1
center c2

station s0 in c2
station s1 in c2
station s2 in c2
station s3 in c0
station s4 in c2
station s5 in c2

road s1 to s0 takes 10
road s2 to s1 takes 11
road s3 to s2 takes 15
road s4 to s3 takes 15
road s5 to s4 takes 8

engine e0 t at s0
engine e1 t at s1
engine e2 t at s2
engine e3 t at s3
engine e4 t at s4
engine e5 t at s5
engine spare0 t at s5
engine spare1 t at s5

district d0 needs 1 t at s0
district d1 wants 1 t at s1 rank 3
district w1 wants 1 t at s0,s1
district d2 needs 1 t at s2
district w2 needs 2 t at s1,s2
district d3 wants 1 t at s3 rank 1
district d4 wants 1 t at s4 rank 2
district w4 needs 2 t at s1,s4
district d5 wants 1 t at s5 rank 2

longest-move 15
longest-chain 8

fire long needs 1 t at 5 past s0 from 21 to 500
fire brief needs 2 t at 5 past s3 from 8 to 100
