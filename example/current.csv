mix,flavor,units
Even,matcha,8
Even,sakura,8
Even,yuzu,8
Green,matcha,16
Green,sakura,4
Green,yuzu,4
