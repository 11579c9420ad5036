These are the best mixes found. Give --current to compare them with today's.
Mixes  Unserved stores  Units off  Exact fits
New                  0         24      0 of 1

Recipes, for cartons of 24
Mix    matcha  Cartons to pack
Mix 1      24                1

Orders: cartons of each mix, then units of each flavor (over or under what's wanted)
Store  Mix 1    matcha  Surplus  Short
渋谷       1  (-24) 24        0     24

Why an exact fit is impossible
  What's wanted is outside the store's own limits.
    渋谷
