Switch to the new mixes: they beat the current ones.
Mixes    Unserved stores  Units off  Exact fits
Current                0         30      1 of 3
New                    0          0      3 of 3
Kept: Gift
Added: Mix 1
Retired: Even

Recipes, for cartons of 12
Mix    matcha  sakura  yuzu  Cartons to pack
Gift        4       4     4                2
Mix 1       9       3     0                3

Orders: cartons of each mix, then units of each flavor (over or under what's wanted)
Store  Gift  Mix 1  matcha  sakura  yuzu  Surplus  Short
Ueno      2      0       8       8     8        0      0
Uji       0      2      18       6     0        0      0
Nara      0      1       9       3     0        0      0
