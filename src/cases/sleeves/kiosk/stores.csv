store,flavor,wanted,minimum,shelf
Shibuya,matcha,11,,
Shibuya,sakura,5,,
Shibuya,yuzu,13,,
Ueno,matcha,2,,
Ueno,sakura,3,,
Ueno,yuzu,4,,
Kiosk,matcha,7,7,8
Kiosk,sakura,3,,
Kiosk,yuzu,2,,
