store,flavor,wanted,minimum,shelf
Shibuya,matcha,33,24,36
Shibuya,sakura,20,,
Shibuya,yuzu,20,,
Ueno,matcha,18,,
Ueno,sakura,11,,
Ueno,yuzu,18,12,
Sapporo,matcha,23,,
Sapporo,sakura,15,,18
Sapporo,yuzu,32,30,
Nara,matcha,28,,
Nara,sakura,16,,
Nara,yuzu,4,,
Nara,total,,24,48
Kiosk,matcha,8,,
Kiosk,yuzu,6,,
Kiosk,total,,10,20
