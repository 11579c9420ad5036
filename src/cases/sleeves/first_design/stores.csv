store,flavor,wanted,minimum,shelf
Shibuya,matcha,16,,
Shibuya,sakura,12,,
Shibuya,yuzu,4,,
Ueno,matcha,3,,
Ueno,sakura,12,,
Ueno,yuzu,5,,
Nara,matcha,6,,
Nara,sakura,13,,
Nara,yuzu,4,,
