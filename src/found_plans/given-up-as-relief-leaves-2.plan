# A higher chain wants an engine just as its relief for a lower one sets off.

type t
center c0
center c1
center c2

station s0 in c0
station s1 in c0
station s2 in c2
station s3 in c1
station s4 in c1
station s5 in c1
station s6 in c2
station s7 in c2
station s8 in c2
station s9 in c0
station s10 in c2
station s11 in c2
station s12 in c1
station s13 in c1
station s14 in c0

road s1 to s0 takes 13
road s2 to s1 takes 14
road s3 to s2 takes 11
road s4 to s3 takes 14
road s5 to s0 takes 9
road s6 to s5 takes 14
road s6 to s1 takes 12
road s7 to s6 takes 11
road s7 to s2 takes 6
road s8 to s7 takes 14
road s8 to s3 takes 9
road s9 to s8 takes 8
road s9 to s4 takes 7
road s10 to s5 takes 13
road s11 to s10 takes 8
road s11 to s6 takes 7
road s12 to s11 takes 14
road s12 to s7 takes 14
road s13 to s12 takes 13
road s13 to s8 takes 6
road s14 to s13 takes 6
road s14 to s9 takes 9

engine e0 t at s0
engine e1 t at s1
engine e2 t at s2
engine e3 t at s3
engine e4 t at s4
engine e5 t at s5
engine e6 t at s6
engine e7 t at s7
engine e8 t at s8
engine e9 t at s9
engine e10 t at s10
engine e11 t at s11
engine e12 t at s12
engine e13 t at s13
engine e14 t at s14

district d0 wants 1 t at s0 rank 1
district d1 wants 1 t at s1 rank 1
district d2 wants 1 t at s2 rank 2
district d3 wants 1 t at s3 rank 3
district d4 wants 1 t at s4 rank 3
district d5 wants 1 t at s5 rank 3
district d6 wants 1 t at s6 rank 3
district d7 wants 1 t at s7
district d8 wants 1 t at s8
district d9 wants 1 t at s9 rank 1
district d11 wants 1 t at s11
district d12 wants 1 t at s12 rank 2
district d13 wants 1 t at s13 rank 2
district d14 wants 1 t at s14 rank 2

longest-move 14
longest-chain 2

fire f0 needs 3 t at 5 past s5 from 90 to 127
fire f1 needs 3 t at 5 past s8 from 92 to 173
