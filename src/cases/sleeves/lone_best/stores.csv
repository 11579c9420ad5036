store,flavor,wanted,minimum,shelf
s0,matcha,22,22,
s0,sakura,5,3,
s0,yuzu,0,,2
s1,matcha,7,6,
s1,sakura,27,27,
s1,yuzu,27,,27
s2,matcha,3,,
s2,sakura,28,27,32
s2,yuzu,24,23,27
s3,matcha,24,21,
s3,sakura,24,,25
s3,yuzu,29,27,
s4,matcha,30,,31
s4,sakura,5,2,7
s4,yuzu,4,2,8
s5,matcha,13,10,14
s5,sakura,18,16,
s5,yuzu,6,6,8
s6,matcha,16,14,16
s6,sakura,2,2,
s6,yuzu,21,20,
