store,flavor,wanted,minimum,shelf
Ueno,matcha,4,,
Ueno,yuzu,4,,
Kochi,matcha,2,,
Kochi,yuzu,6,,
Kochi,total,,8,8
