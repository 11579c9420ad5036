store,flavor,wanted,minimum,shelf
Ueno,matcha,16,,
Ueno,sakura,8,,
Ueno,yuzu,0,,
Ginza,matcha,10,10,
Ginza,sakura,6,6,
Ginza,yuzu,0,,
Ginza,total,,,15
Kiosk,matcha,10,,
Kiosk,sakura,5,,
Kiosk,yuzu,0,,
Kiosk,total,,13,23
Kochi,matcha,8,,
Kochi,sakura,4,,
Kochi,yuzu,12,1,
