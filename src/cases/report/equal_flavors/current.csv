mix,flavor,units
Pair,matcha,1
Pair,yuzu,1
