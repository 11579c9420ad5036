These are the best mixes found. Give --current to compare them with today's.
Mixes  Unserved stores  Units off  Exact fits
New                  0          0    10 of 10

Recipes, for cartons of 24
Mix    matcha  sakura  yuzu  hojicha  ume  azuki  Cartons to pack
Mix 1      24       0     0        0    0      0           155962
Mix 2       0      24     0        0    0      0           110130
Mix 3       0       0    24        0    0      0           134923
Mix 4       0       0     0       24    0      0           122780
Mix 5       0       0     0        0   12     12            68069

Orders: cartons of each mix, then units of each flavor (over or under what's wanted)
Store     Mix 1  Mix 2  Mix 3  Mix 4  Mix 5  matcha  sakura    yuzu  hojicha     ume   azuki  Surplus  Short
Depot 1       0  36982   4179      0      0       0  887568  100296        0       0       0        0      0
Depot 2       0  15457      0  18438      0       0  370968       0   442512       0       0        0      0
Depot 3   38584      0  29939      0      0  926016       0  718536        0       0       0        0      0
Depot 4   33617      0  37226      0  23166  806808       0  893424        0  277992  277992        0      0
Depot 5   13642  27702      0      0      0  327408  664848       0        0       0       0        0      0
Depot 6       0      0      0  18361  21154       0       0       0   440664  253848  253848        0      0
Depot 7   17911      0      0  36575  23749  429864       0       0   877800  284988  284988        0      0
Depot 8   30587  16975  22367      0      0  734088  407400  536808        0       0       0        0      0
Depot 9       0   8734   8938  17643      0       0  209616  214512   423432       0       0        0      0
Depot 10  21621   4280  32274  31763      0  518904  102720  774576   762312       0       0        0      0
