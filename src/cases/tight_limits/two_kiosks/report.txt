Switch to the new mixes: they beat the current ones.
Mixes    Unserved stores  Units off  Retooling  Exact fits
Current                2         48          0      4 of 6
New                    0          0          2      6 of 6
Kept: Even, Green
Added: Mix 1, Mix 2

Recipes, for cartons of 24
Mix    matcha  sakura  yuzu  ume  Cartons to pack
Even        6       6     6    6                7
Green      15       3     4    2                5
Mix 1       2      17     5    0                1
Mix 2       0       1     7   16                1

Orders: cartons of each mix, then units of each flavor (over or under what's wanted)
Store     Even  Green  Mix 1  Mix 2  matcha  sakura  yuzu  ume  Surplus  Short
Shibuya      2      1      0      0      27      15    16   14        0      0
Ueno         1      3      0      0      51      15    18   12        0      0
Nara         3      0      0      0      18      18    18   18        0      0
Sapporo      1      1      0      0      21       9    10    8        0      0
Kiosk        0      0      1      0       2      17     5    0        0      0
Platform     0      0      0      1       0       1     7   16        0      0
