These are the best mixes found. Give --current to compare them with today's.
Mixes  Unserved stores  Units off  Exact fits
New                  0          9      0 of 3

Recipes, for cartons of 12
Mix    matcha  sakura  yuzu  Cartons to pack
Mix 1       6       4     2                5
Mix 2       0       9     3                2

Orders: cartons of each mix, then units of each flavor (over or under what's wanted)
Store    Mix 1  Mix 2   matcha   sakura    yuzu  Surplus  Short
Shibuya      3      0  (+2) 18       12  (+2) 6        4      0
Ueno         1      1   (+3) 6  (+1) 13       5        4      0
Nara         1      1        6       13  (+1) 5        1      0

Why an exact fit is impossible
  Every order totals a multiple of the carton size, 12.
    Shibuya would need 32, which leaves 8
    Ueno would need 20, which leaves 8
    Nara would need 23, which leaves 11
  In every mix, and so in every order, matcha is a multiple of 6.
    Shibuya would need 16, which leaves 4
    Ueno would need 3, which leaves 3
