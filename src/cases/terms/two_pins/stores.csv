store,flavor,wanted,minimum,shelf
Shibuya,matcha,24,24,
Shibuya,sakura,0,,0
Shibuya,yuzu,0,,0
Ueno,matcha,0,,0
Ueno,sakura,13,12,
Ueno,yuzu,0,,0
Nara,matcha,12,,
Nara,sakura,12,,
Nara,yuzu,12,,
