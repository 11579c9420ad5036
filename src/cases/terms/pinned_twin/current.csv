mix,flavor,units
Even,matcha,4
Even,sakura,4
Even,yuzu,4
Gift,matcha,4
Gift,sakura,4
Gift,yuzu,4
