# A chain could count on its own held engine as a relief.

type t
center c0
center c1
center c2
center c3

station s0 in c1
station s1 in c2
station s2 in c0
station s3 in c0
station s4 in c1
station s5 in c3

road s1 to s0 takes 10
road s2 to s1 takes 11
road s3 to s2 takes 12
road s4 to s3 takes 7
road s5 to s4 takes 8

engine e0 t at s0
engine e1 t at s1
engine e2 t at s2
engine e3 t at s3
engine e4 t at s4
engine e5 t at s5
engine spare0 t at s5
engine spare1 t at s5

district d0 needs 1 t at s0
district d1 needs 1 t at s1
district d2 needs 1 t at s2
district d3 needs 1 t at s3
district w3 needs 2 t at s2,s3
district d4 needs 1 t at s4
district w4 needs 2 t at s0,s4
district d5 needs 1 t at s5

longest-move 15
longest-chain 6

fire long needs 1 t at 5 past s0 from 35 to 500
fire brief needs 1 t at 15 past s1 from 24 to 100
