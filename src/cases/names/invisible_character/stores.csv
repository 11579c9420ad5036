store,flavor,wanted,minimum,shelf
Ueno,matcha,16,,
Ueno,yuzu,8,,
Shibuya,matcha,32,,
Shibuya,yuzu,16,,
Shibuya​,total,,,30
