store,flavor,wanted,minimum,shelf
Store 1,matcha,28,27,29
Store 1,sakura,97,96,98
Store 1,yuzu,18,17,19
Store 1,hojicha,42,41,43
Store 1,ume,31,30,32
Store 2,matcha,56,55,57
Store 2,sakura,115,114,116
Store 2,yuzu,41,40,42
Store 2,hojicha,76,75,77
Store 2,ume,48,47,49
Store 3,matcha,56,55,57
Store 3,sakura,78,77,79
Store 3,yuzu,66,65,67
Store 3,hojicha,56,55,57
Store 3,ume,32,31,33
Store 4,matcha,42,41,43
Store 4,sakura,98,97,99
Store 4,yuzu,47,46,48
Store 4,hojicha,46,45,47
Store 4,ume,31,30,32
