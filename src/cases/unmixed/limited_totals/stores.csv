store,flavor,wanted,minimum,shelf
Ueno,matcha,23,,
Ueno,sakura,10,,
Ueno,yuzu,31,,
Ginza,matcha,23,,
Ginza,sakura,10,,
Ginza,yuzu,31,,
Ginza,total,,,60
Nara,matcha,5,,
Nara,sakura,2,,
Nara,yuzu,1,,
Nara,total,,12,
