Keep the current mixes: no set that was tried beats them.
Mixes    Unserved stores  Units off  Exact fits
Current                0         15      0 of 3

Recipes, for cartons of 12
Mix    matcha  sakura  yuzu  Cartons to pack
Green       7       4     1                2
Mix 1       0       6     6                3

Orders: cartons of each mix, then units of each flavor (over or under what's wanted)
Store    Green  Mix 1  matcha   sakura     yuzu  Surplus  Short
Shibuya      0      1  (-2) 0   (-3) 6   (+3) 6        3      5
Ueno         2      0      14   (-1) 8   (-2) 2        0      3
Nara         0      2  (-2) 0  (-1) 12  (+1) 12        1      3

Why an exact fit is impossible
  Every order totals a multiple of the carton size, 12.
    Shibuya would need 14, which leaves 2
    Ueno would need 27, which leaves 3
    Nara would need 26, which leaves 2
  In every mix, and so in every order, matcha is a multiple of 7.
    Shibuya would need 2, which leaves 2
    Nara would need 2, which leaves 2
  In every mix, and so in every order, sakura is a multiple of 2.
    Shibuya would need 9, which leaves 1
    Ueno would need 9, which leaves 1
    Nara would need 13, which leaves 1
