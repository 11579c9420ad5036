store,flavor,wanted,minimum,shelf
Shibuya,matcha,27,,
Shibuya,sakura,15,,
Shibuya,yuzu,16,,
Shibuya,ume,14,,
Ueno,matcha,51,,
Ueno,sakura,15,,
Ueno,yuzu,18,,
Ueno,ume,12,,
Nara,matcha,18,,
Nara,sakura,18,,
Nara,yuzu,18,,
Nara,ume,18,,
Sapporo,matcha,21,,
Sapporo,sakura,9,,
Sapporo,yuzu,10,,
Sapporo,ume,8,,
Kiosk,matcha,2,2,2
Kiosk,sakura,17,17,17
Kiosk,yuzu,5,5,5
Kiosk,ume,0,,0
Platform,matcha,0,,0
Platform,sakura,1,1,1
Platform,yuzu,7,7,7
Platform,ume,16,16,16
