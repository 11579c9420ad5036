store,flavor,wanted,minimum,shelf
Ueno,matcha,8,,
Ueno,sakura,8,,
Ueno,yuzu,8,,
Uji,matcha,18,,
Uji,sakura,6,,
Uji,yuzu,0,,
Nara,matcha,9,,
Nara,sakura,3,,
Nara,yuzu,0,,
