mix,flavor,units
Mix 1,matcha,4
Mix 1,sakura,4
Mix 1,yuzu,4
Mix 2,matcha,7
Mix 2,sakura,3
Mix 2,yuzu,2
