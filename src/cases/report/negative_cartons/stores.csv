store,flavor,wanted,minimum,shelf
Ueno,matcha,12,,
Ueno,yuzu,12,,
Uji,matcha,24,,
Uji,yuzu,0,,
Uji,total,,24,
