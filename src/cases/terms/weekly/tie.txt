Keep the current mixes: no set that was tried beats them.
Mixes    Unserved stores  Units off  Retooling  Exact fits
Current                0         18          0      0 of 4

Recipes, for cartons of 12
Mix    matcha  sakura  yuzu  Cartons to pack
Mix 1       4       4     4                5
Mix 2       7       3     2                3

Orders: cartons of each mix, then units of each flavor (over or under what's wanted)
Store    Mix 1  Mix 2  matcha   sakura     yuzu  Surplus  Short
Shibuya      1      0  (+2) 4   (+1) 4   (-4) 4        3      4
Ueno         1      2      18  (+1) 10   (-1) 8        1      1
Sapporo      3      0      12  (+3) 12  (-3) 12        3      3
Nara         0      1  (-1) 7   (-1) 3   (+1) 2        1      2

Why an exact fit is impossible
  Every order totals a multiple of the carton size, 12.
    Shibuya would need 13, which leaves 1
    Nara would need 13, which leaves 1
  In every mix, and so in every order, yuzu is a multiple of 2.
    Ueno would need 9, which leaves 1
    Sapporo would need 15, which leaves 1
    Nara would need 1, which leaves 1
