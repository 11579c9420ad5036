These are the best mixes found. Give --current to compare them with today's.
Mixes  Unserved stores  Units off  Exact fits
New                  0          0    14 of 14

Recipes, for cartons of 24
Mix    matcha  sakura  yuzu  hojicha  ume  azuki  kinako  melon  Cartons to pack
Mix 1      24       0     0        0    0      0       0      0             1246
Mix 2       0      24     0        0    0      0       0      0             1346
Mix 3       0       0    24        0    0      0       0      0             1384
Mix 4       0       0     0       24    0      0       0      0             2118
Mix 5       0       0     0        0   24      0       0      0             1362
Mix 6       0       0     0        0    0     24       0      0             1780
Mix 7       0       0     0        0    0      0      12     12             1769

Orders: cartons of each mix, then units of each flavor (over or under what's wanted)
Store     Mix 1  Mix 2  Mix 3  Mix 4  Mix 5  Mix 6  Mix 7  matcha  sakura  yuzu  hojicha   ume  azuki  kinako  melon  Surplus  Short
Depot 1     169    312      0    256      0    158      0    4056    7488     0     6144     0   3792       0      0        0      0
Depot 2       0      0      0      0    225      0    295       0       0     0        0  5400      0    3540   3540        0      0
Depot 3     177    260      0    124      0      0      0    4248    6240     0     2976     0      0       0      0        0      0
Depot 4     135      0      0      0      0      0    166    3240       0     0        0     0      0    1992   1992        0      0
Depot 5      50      0      0    235    148    313      0    1200       0     0     5640  3552   7512       0      0        0      0
Depot 6       0      0    164    270    251    378      0       0       0  3936     6480  6024   9072       0      0        0      0
Depot 7       0      0      0    394    167      0    347       0       0     0     9456  4008      0    4164   4164        0      0
Depot 8       0    219    227    296      0      0    351       0    5256  5448     7104     0      0    4212   4212        0      0
Depot 9     213    194    111    191    218    242    396    5112    4656  2664     4584  5232   5808    4752   4752        0      0
Depot 10      0    136    150      0      0    345    214       0    3264  3600        0     0   8280    2568   2568        0      0
Depot 11    261      0    139      0      0      0      0    6264       0  3336        0     0      0       0      0        0      0
Depot 12      0      0    378    352      0      0      0       0       0  9072     8448     0      0       0      0        0      0
Depot 13    241    225     84      0      0    344      0    5784    5400  2016        0     0   8256       0      0        0      0
Depot 14      0      0    131      0    353      0      0       0       0  3144        0  8472      0       0      0        0      0
