store,flavor,wanted,minimum,shelf
Ueno,matcha,12,,
Ueno,yuzu,12,,
