mix,flavor,units
A,matcha,11
A,sakura,4
A,yuzu,9
B,matcha,2
B,sakura,15
B,yuzu,7
