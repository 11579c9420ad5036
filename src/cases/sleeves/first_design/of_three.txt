These are the best mixes found. Give --current to compare them with today's.
Mixes  Unserved stores  Units off  Exact fits
New                  0         11      0 of 3

Recipes, for cartons of 12
Mix    matcha  sakura  yuzu  Cartons to pack
Mix 1      12       0     0                1
Mix 2       3       6     3                6

Orders: cartons of each mix, then units of each flavor (over or under what's wanted)
Store    Mix 1  Mix 2   matcha   sakura    yuzu  Surplus  Short
Shibuya      1      2  (+2) 18       12  (+2) 6        4      0
Ueno         0      2   (+3) 6       12  (+1) 6        4      0
Nara         0      2        6  (-1) 12  (+2) 6        2      1

Why an exact fit is impossible
  Every order totals a multiple of the carton size, 12.
    Shibuya would need 32, which leaves 8
    Ueno would need 20, which leaves 8
    Nara would need 23, which leaves 11
  In every mix, and so in every order, matcha is a multiple of 3.
    Shibuya would need 16, which leaves 1
  In every mix, and so in every order, sakura is a multiple of 6.
    Nara would need 13, which leaves 1
  In every mix, and so in every order, yuzu is a multiple of 3.
    Shibuya would need 4, which leaves 1
    Ueno would need 5, which leaves 2
    Nara would need 4, which leaves 1
