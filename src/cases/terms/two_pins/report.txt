Switch to the new mixes: they beat the current ones.
Mixes    Unserved stores  Units off  Exact fits
Current                2         37      1 of 3
New                    1         13      2 of 3
Kept: Even, Green
Added: Mix 1

Recipes, for cartons of 12
Mix    matcha  sakura  yuzu  Cartons to pack
Even        4       4     4                3
Green       8       2     2                0
Mix 1      12       0     0                2

Orders: cartons of each mix, then units of each flavor (over or under what's wanted)
Store        Even  Green  Mix 1  matcha  sakura  yuzu  Surplus  Short
Shibuya         0      0      2      24       0     0        0      0
Ueno     unserved
Nara            3      0      0      12      12    12        0      0

Unserved
  Ueno: every order of these mixes that reaches its minimums passes a shelf limit.

Why an exact fit is impossible
  Every order totals a multiple of the carton size, 12.
    Ueno would need 13, which leaves 1
  In every mix, and so in every order, sakura is a multiple of 2.
    Ueno would need 13, which leaves 1
