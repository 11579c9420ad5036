store,flavor,wanted,minimum,shelf
Shibuya,matcha,2,,
Shibuya,sakura,3,,
Shibuya,yuzu,8,,
Ueno,matcha,18,,
Ueno,sakura,9,,
Ueno,yuzu,9,,
Sapporo,matcha,12,,
Sapporo,sakura,9,,
Sapporo,yuzu,15,,
Nara,matcha,8,,
Nara,sakura,4,,
Nara,yuzu,1,,
