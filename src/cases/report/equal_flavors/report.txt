Keep the current mixes: no set that was tried beats them.
Mixes    Unserved stores  Units off  Exact fits
Current                0          4      1 of 2

Recipes, for cartons of 2
Mix   matcha  yuzu  Cartons to pack
Pair       1     1                8

Orders: cartons of each mix, then units of each flavor (over or under what's wanted)
Store  Pair  matcha    yuzu  Surplus  Short
Ueno      4       4       4        0      0
Kochi     4  (+2) 4  (-2) 4        2      2

Why an exact fit is impossible
  In every mix, and so in every order, yuzu - matcha is 0.
    Kochi would need 4
