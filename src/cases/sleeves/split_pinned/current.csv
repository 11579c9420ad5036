mix,flavor,units
Even,matcha,4
Even,sakura,4
Even,yuzu,4
Green,matcha,7
Green,sakura,4
Green,yuzu,1
