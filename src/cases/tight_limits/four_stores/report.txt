These are the best mixes found. Give --current to compare them with today's.
Mixes  Unserved stores  Units off  Exact fits
New                  0          0      4 of 4

Recipes, for cartons of 24
Mix    matcha  sakura  yuzu  hojicha  ume  Cartons to pack
Mix 1       6       2     1       10    5               16
Mix 2       5       6    10        2    1               14
Mix 3       1      17     1        2    3               16

Orders: cartons of each mix, then units of each flavor (over or under what's wanted)
Store    Mix 1  Mix 2  Mix 3  matcha  sakura  yuzu  hojicha  ume  Surplus  Short
Store 1      3      1      5      28      97    18       42   31        0      0
Store 2      6      3      5      56     115    41       76   48        0      0
Store 3      4      6      2      56      78    66       56   32        0      0
Store 4      3      4      4      42      98    47       46   31        0      0
