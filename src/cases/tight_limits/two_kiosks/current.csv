mix,flavor,units
Even,matcha,6
Even,sakura,6
Even,yuzu,6
Even,ume,6
Green,matcha,15
Green,sakura,3
Green,yuzu,4
Green,ume,2
