store,flavor,wanted,minimum,shelf
Shibuya,matcha,48,,
Ueno,matcha,24,,
TOTAL,matcha,72,,
