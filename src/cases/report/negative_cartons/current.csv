mix,flavor,units
Green,matcha,8
Green,yuzu,4
Citrus,matcha,4
Citrus,yuzu,8
