Switch to the new mixes: they beat the current ones.
Mixes    Unserved stores  Units off  Retooling  Exact fits
Current                0         28          0      0 of 3
New                    0         14          2      0 of 3
Kept: Even, Green
Added: Mix 1

Recipes, for cartons of 12
Mix    matcha  sakura  yuzu  Cartons to pack
Even        4       4     4                1
Green       7       4     1                2
Mix 1       0       6     6                3

Orders: cartons of each mix, then units of each flavor (over or under what's wanted)
Store    Even  Green  Mix 1  matcha   sakura     yuzu  Surplus  Short
Shibuya     1      0      1  (+1) 4  (-2) 10       10        1      2
Ueno        0      0      2  (-3) 0       12  (-1) 12        0      4
Nara        0      2      0      14   (+7) 8        2        7      0

Why an exact fit is impossible
  Every order totals a multiple of the carton size, 12.
    Shibuya would need 25, which leaves 1
    Ueno would need 28, which leaves 4
    Nara would need 17, which leaves 5
  In every mix, and so in every order, sakura is a multiple of 2.
    Nara would need 1, which leaves 1
