Keep the current mixes: no set that was tried beats them.
Mixes    Unserved stores  Units off  Retooling  Exact fits
Current                0          8          0      2 of 4

Recipes, for cartons of 12
Mix    matcha  sakura  yuzu  Cartons to pack
Mix 2       7       3     2                3
Mix 3       4       3     5                5

Orders: cartons of each mix, then units of each flavor (over or under what's wanted)
Store    Mix 2  Mix 3  matcha  sakura    yuzu  Surplus  Short
Shibuya      0      1  (+2) 4       3  (-3) 5        2      3
Ueno         2      1      18       9       9        0      0
Sapporo      0      3      12       9      15        0      0
Nara         1      0  (-1) 7  (-1) 3  (+1) 2        1      2

Why an exact fit is impossible
  Every order totals a multiple of the carton size, 12.
    Shibuya would need 13, which leaves 1
    Nara would need 13, which leaves 1
  In every mix, and so in every order, sakura is a multiple of 3.
    Nara would need 4, which leaves 1
