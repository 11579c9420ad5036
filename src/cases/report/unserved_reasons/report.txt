Keep the current mixes: no set that was tried beats them.
Mixes    Unserved stores  Units off  Exact fits
Current                3         55      1 of 4

Recipes, for cartons of 12
Mix     matcha  sakura  yuzu  Cartons to pack
Spring       8       4     0                2

Orders: cartons of each mix, then units of each flavor (over or under what's wanted)
Store    Spring  matcha  sakura  yuzu  Surplus  Short
Ueno          2      16       8     0        0      0
Ginza  unserved
Kiosk  unserved
Kochi  unserved

Unserved
  Ginza: it needs at least 16 units, but has shelves for 15.
  Kiosk: it takes 13 to 23 units, and no multiple of 12 is in that range.
  Kochi: it needs at least 1 yuzu, which is in no mix.

Why an exact fit is impossible
  Every order totals a multiple of the carton size, 12.
    Ginza would need 16, which leaves 4
    Kiosk would need 15, which leaves 3
  In every mix, and so in every order, matcha is a multiple of 8.
    Ginza would need 10, which leaves 2
    Kiosk would need 10, which leaves 2
  In every mix, and so in every order, sakura is a multiple of 4.
    Ginza would need 6, which leaves 2
    Kiosk would need 5, which leaves 1
  No mix has any yuzu.
    Kochi would need 12
  What's wanted is outside the store's own limits.
    Ginza
