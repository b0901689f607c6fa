# A higher chain wants an engine just as its relief for a lower one sets off.

type t
center c0
center c1

station s0 in c1
station s1 in c1
station s2 in c1
station s3 in c0
station s4 in c0
station s5 in c1
station s6 in c0
station s7 in c0
station s8 in c0

road s1 to s0 takes 12
road s2 to s1 takes 8
road s3 to s0 takes 6
road s4 to s3 takes 8
road s4 to s1 takes 12
road s5 to s4 takes 13
road s5 to s2 takes 9
road s6 to s3 takes 6
road s7 to s6 takes 8
road s7 to s4 takes 7
road s8 to s7 takes 8
road s8 to s5 takes 10

engine e0 t at s0
engine e1 t at s1
engine e2 t at s2
engine e3 t at s3
engine e4 t at s4
engine e5 t at s5
engine e6 t at s6
engine e7 t at s7
engine e8 t at s8

district d0 wants 1 t at s0 rank 3
district d1 wants 1 t at s1 rank 3
district d2 wants 1 t at s2
district d3 wants 1 t at s3 rank 2
district d4 wants 1 t at s4 rank 1
district d5 wants 1 t at s5 rank 2
district d6 wants 1 t at s6 rank 1
district d7 wants 1 t at s7 rank 2
district d8 wants 1 t at s8 rank 1

longest-move 17
longest-chain 2

fire f0 needs 1 t at 5 past s5 from 51 to 87
fire f1 needs 2 t at 5 past s3 from 23 to 500
