Switch to the new mixes: they beat the current ones.
Mixes    Unserved stores  Units off  Retooling  Exact fits
Current                1         13          0      1 of 3
New                    0          1       1000      2 of 3
Kept: Gift, Green
Added: Mix 1
Retired: Even

Recipes, for cartons of 12
Mix    matcha  sakura  yuzu  Cartons to pack
Gift        1      10     1                0
Green       8       2     2                3
Mix 1       0       3     9                1

Orders: cartons of each mix, then units of each flavor (over or under what's wanted)
Store    Gift  Green  Mix 1  matcha  sakura    yuzu  Surplus  Short
Shibuya     0      2      0      16       4       4        0      0
Ueno        0      1      0       8       2  (-1) 2        0      1
Kiosk       0      0      1       0       3       9        0      0

Why an exact fit is impossible
  Every order totals a multiple of the carton size, 12.
    Ueno would need 13, which leaves 1
