store,flavor,wanted,minimum,shelf
Shibuya,matcha,16,,
Shibuya,sakura,4,,
Shibuya,yuzu,4,,
Ueno,matcha,8,,
Ueno,sakura,2,,
Ueno,yuzu,3,,
Kiosk,matcha,0,,0
Kiosk,sakura,3,,
Kiosk,yuzu,9,8,
Kiosk,total,,,12
