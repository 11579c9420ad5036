These are the best mixes found. Give --current to compare them with today's.
Mixes  Unserved stores  Units off  Exact fits
New                  1         20      0 of 3

Recipes, for cartons of 12
Mix    matcha  sakura  yuzu  Cartons to pack
Mix 1       6       0     6                1
Mix 2       3       3     6                2

Orders: cartons of each mix, then units of each flavor (over or under what's wanted)
Store       Mix 1  Mix 2  matcha  sakura     yuzu  Surplus  Short
Shibuya         1      1  (-2) 9  (-2) 3  (-1) 12        0      5
Ueno            0      1  (+1) 3       3   (+2) 6        3      0
Kiosk    unserved

Unserved
  Kiosk: it takes 7 to 8 matcha, which only comes in multiples of 3.

Why an exact fit is impossible
  Every order totals a multiple of the carton size, 12.
    Shibuya would need 29, which leaves 5
    Ueno would need 9, which leaves 9
  In every mix, and so in every order, matcha is a multiple of 3.
    Shibuya would need 11, which leaves 2
    Ueno would need 2, which leaves 2
    Kiosk would need 7, which leaves 1
  In every mix, and so in every order, sakura is a multiple of 3.
    Shibuya would need 5, which leaves 2
  In every mix, and so in every order, yuzu is a multiple of 6.
    Shibuya would need 13, which leaves 1
    Ueno would need 4, which leaves 4
    Kiosk would need 2, which leaves 2
