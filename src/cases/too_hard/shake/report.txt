These are the best mixes found. Give --current to compare them with today's.
Mixes  Unserved stores  Units off  Exact fits
New                  0          0    12 of 12

Recipes, for cartons of 24
Mix    matcha  sakura  yuzu  hojicha  ume  azuki  kinako  Cartons to pack
Mix 1      24       0     0        0    0      0       0            12783
Mix 2       0      24     0        0    0      0       0            12987
Mix 3       0       0    24        0    0      0       0            11580
Mix 4       0       0     0       24    0      0       0             9808
Mix 5       0       0     0        0   24      0       0            17861
Mix 6       0       0     0        0    0     12      12            11885

Orders: cartons of each mix, then units of each flavor (over or under what's wanted)
Store     Mix 1  Mix 2  Mix 3  Mix 4  Mix 5  Mix 6  matcha  sakura   yuzu  hojicha    ume  azuki  kinako  Surplus  Short
Depot 1    1036   3973   2121      0      0   2662   24864   95352  50904        0      0  31944   31944        0      0
Depot 2    1035      0    597   1982   3128   2842   24840       0  14328    47568  75072  34104   34104        0      0
Depot 3       0      0      0   1792   1382   1515       0       0      0    43008  33168  18180   18180        0      0
Depot 4    3627   1720      0      0   1642      0   87048   41280      0        0  39408      0       0        0      0
Depot 5    1393      0      0   2113      0   1524   33432       0      0    50712      0  18288   18288        0      0
Depot 6       0   2797      0      0   3710      0       0   67128      0        0  89040      0       0        0      0
Depot 7    1998      0      0      0   2103   1764   47952       0      0        0  50472  21168   21168        0      0
Depot 8    3694    566      0      0      0   1072   88656   13584      0        0      0  12864   12864        0      0
Depot 9       0   2471   3475      0      0      0       0   59304  83400        0      0      0       0        0      0
Depot 10      0      0   2209      0   1960      0       0       0  53016        0  47040      0       0        0      0
Depot 11      0      0   2536      0   3936    506       0       0  60864        0  94464   6072    6072        0      0
Depot 12      0   1460    642   3921      0      0       0   35040  15408    94104      0      0       0        0      0
