mix,flavor,units
Gift,matcha,1
Gift,sakura,10
Gift,yuzu,1
Even,matcha,4
Even,sakura,4
Even,yuzu,4
Green,matcha,8
Green,sakura,2
Green,yuzu,2
