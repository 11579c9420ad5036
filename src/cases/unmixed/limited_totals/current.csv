mix,flavor,units
Yuzu,yuzu,12
Matcha,matcha,12
Sakura,sakura,12
