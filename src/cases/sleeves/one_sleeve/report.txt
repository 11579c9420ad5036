These are the best mixes found. Give --current to compare them with today's.
Mixes  Unserved stores  Units off  Exact fits
New                  0         43      0 of 3

Recipes, for cartons of 12
Mix    matcha  sakura  yuzu  Cartons to pack
Mix 1      12       0     0                3
Mix 2       0      12     0                3

Orders: cartons of each mix, then units of each flavor (over or under what's wanted)
Store    Mix 1  Mix 2   matcha   sakura     yuzu  Surplus  Short
Shibuya      1      1  (-1) 12  (-2) 12   (-2) 0        0      5
Ueno         1      1  (+3) 12  (-4) 12  (-13) 0        3     17
Nara         1      1  (+2) 12  (-4) 12  (-12) 0        2     16

Why an exact fit is impossible
  Every order totals a multiple of the carton size, 12.
    Shibuya would need 29, which leaves 5
    Ueno would need 38, which leaves 2
    Nara would need 38, which leaves 2
  In every mix, and so in every order, matcha is a multiple of 12.
    Shibuya would need 13, which leaves 1
    Ueno would need 9, which leaves 9
    Nara would need 10, which leaves 10
  In every mix, and so in every order, sakura is a multiple of 12.
    Shibuya would need 14, which leaves 2
    Ueno would need 16, which leaves 4
    Nara would need 16, which leaves 4
  No mix has any yuzu.
    Shibuya would need 2
    Ueno would need 13
    Nara would need 12
