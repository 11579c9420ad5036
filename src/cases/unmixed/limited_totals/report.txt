Keep the current mixes: no set that was tried beats them.
Mixes    Unserved stores  Units off  Exact fits
Current                0         28      0 of 3

Recipes, for cartons of 12
Mix     matcha  sakura  yuzu  Cartons to pack
Yuzu         0       0    12                5
Matcha      12       0     0                5
Sakura       0      12     0                2

Orders: cartons of each mix, then units of each flavor (over or under what's wanted)
Store  Yuzu  Matcha  Sakura   matcha   sakura     yuzu  Surplus  Short
Ueno      3       2       1  (+1) 24  (+2) 12  (+5) 36        8      0
Ginza     2       2       1  (+1) 24  (+2) 12  (-7) 24        3      7
Nara      0       1       0  (+7) 12   (-2) 0   (-1) 0        7      3

Why an exact fit is impossible
  Every order totals a multiple of the carton size, 12.
    Ueno would need 64, which leaves 4
    Ginza would need 64, which leaves 4
    Nara would need 8, which leaves 8
  In every mix, and so in every order, matcha is a multiple of 12.
    Ueno would need 23, which leaves 11
    Ginza would need 23, which leaves 11
    Nara would need 5, which leaves 5
  In every mix, and so in every order, sakura is a multiple of 12.
    Ueno would need 10, which leaves 10
    Ginza would need 10, which leaves 10
    Nara would need 2, which leaves 2
  In every mix, and so in every order, yuzu is a multiple of 12.
    Ueno would need 31, which leaves 7
    Ginza would need 31, which leaves 7
    Nara would need 1, which leaves 1
  What's wanted is outside the store's own limits.
    Ginza
    Nara
