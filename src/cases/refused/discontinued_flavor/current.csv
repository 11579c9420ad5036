mix,flavor,units
Even,matcha,4
Even,sakura,4
Even,yuzu,4
