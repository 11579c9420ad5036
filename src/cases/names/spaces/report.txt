These are the best mixes found. Give --current to compare them with today's.
Mixes  Unserved stores  Units off  Exact fits
New                  0          0      3 of 3

Recipes, for cartons of 24
Mix    matcha  total choco  Cartons to pack
Mix 1      16            8                6

Orders: cartons of each mix, then units of each flavor (over or under what's wanted)
Store       Mix 1  matcha  total choco  Surplus  Short
Total Mart      1      16            8        0      0
Kita Senju      2      32           16        0      0
KitaSenju       3      48           24        0      0
