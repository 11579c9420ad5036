mix,flavor,units
Even,matcha,6
Even,yuzu,6
