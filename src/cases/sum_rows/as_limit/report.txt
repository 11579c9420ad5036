These are the best mixes found. Give --current to compare them with today's.
Mixes  Unserved stores  Units off  Exact fits
New                  0         24      1 of 2

Recipes, for cartons of 24
Mix    抹茶  柚子  Cartons to pack
Mix 1    16     8                2

Orders: cartons of each mix, then units of each flavor (over or under what's wanted)
Store  Mix 1      抹茶    柚子  Surplus  Short
上野       1        16       8        0      0
渋谷       1  (-16) 16  (-8) 8        0     24

Why an exact fit is impossible
  What's wanted is outside the store's own limits.
    渋谷
