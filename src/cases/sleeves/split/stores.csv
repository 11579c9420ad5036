store,flavor,wanted,minimum,shelf
Shibuya,matcha,2,,
Shibuya,sakura,9,,
Shibuya,yuzu,3,,
Ueno,matcha,14,,
Ueno,sakura,9,,
Ueno,yuzu,4,,
Nara,matcha,2,,
Nara,sakura,13,,
Nara,yuzu,11,,
