store,flavor,wanted,minimum,shelf
Shibuya,matcha,3,,
Shibuya,sakura,12,,
Shibuya,yuzu,10,,
Ueno,matcha,3,,
Ueno,sakura,12,,
Ueno,yuzu,13,,
Nara,matcha,14,,
Nara,sakura,1,,
Nara,yuzu,2,,
