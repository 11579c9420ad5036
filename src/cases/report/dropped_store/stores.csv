store,flavor,wanted,minimum,shelf
Uji,matcha,24,12,
Uji,yuzu,0,,0
Nara,matcha,36,24,
Nara,yuzu,0,,0
Kochi,matcha,6,,
Kochi,yuzu,6,6,
