Switch to the new mixes: they beat the current ones.
Mixes    Unserved stores  Units off  Exact fits
Current                0         18      0 of 4
New                    0          2      2 of 4
Added: Mix 3, Mix 4
Retired: Mix 1, Mix 2

Recipes, for cartons of 12
Mix    matcha  sakura  yuzu  Cartons to pack
Mix 3       8       3     1                4
Mix 4       2       3     7                4

Orders: cartons of each mix, then units of each flavor (over or under what's wanted)
Store    Mix 3  Mix 4  matcha  sakura    yuzu  Surplus  Short
Shibuya      0      1       2       3  (-1) 7        0      1
Ueno         2      1      18       9       9        0      0
Sapporo      1      2      12       9      15        0      0
Nara         1      0       8  (-1) 3       1        0      1

Why an exact fit is impossible
  Every order totals a multiple of the carton size, 12.
    Shibuya would need 13, which leaves 1
    Nara would need 13, which leaves 1
  In every mix, and so in every order, sakura is a multiple of 3.
    Nara would need 4, which leaves 1
