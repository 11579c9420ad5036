store,flavor,wanted,minimum,shelf
Shibuya,matcha,13,,
Shibuya,sakura,14,,
Shibuya,yuzu,2,,
Ueno,matcha,9,,
Ueno,sakura,16,,
Ueno,yuzu,13,,
Nara,matcha,10,,
Nara,sakura,16,,
Nara,yuzu,12,,
