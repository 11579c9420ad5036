store,flavor,wanted,minimum,shelf
Shibuya,matcha,30,24,36
Shibuya,sakura,22,,
Shibuya,yuzu,20,,
Ueno,matcha,18,,
Ueno,sakura,12,,
Ueno,yuzu,18,12,
Sapporo,matcha,23,,
Sapporo,sakura,15,,18
Sapporo,yuzu,35,30,
Nara,matcha,26,,
Nara,sakura,18,,
Nara,yuzu,4,,
Nara,total,,24,48
Kiosk,matcha,8,,
Kiosk,yuzu,6,,
Kiosk,total,,10,20
