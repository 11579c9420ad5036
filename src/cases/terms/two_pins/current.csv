mix,flavor,units
Even,matcha,4
Even,sakura,4
Even,yuzu,4
Green,matcha,8
Green,sakura,2
Green,yuzu,2
