These are the best mixes found. Give --current to compare them with today's.
Mixes  Unserved stores  Units off  Exact fits
New                  0          0    18 of 18

Recipes, for cartons of 24
Mix    matcha  sakura  yuzu  hojicha  ume  azuki  Cartons to pack
Mix 1      24       0     0        0    0      0              253
Mix 2       0      24     0        0    0      0              268
Mix 3       0       0    24        0    0      0              240
Mix 4       0       0     0       24    0      0              334
Mix 5       0       0     0        0   24      0              282
Mix 6       0       0     0        0    0     24              268

Orders: cartons of each mix, then units of each flavor (over or under what's wanted)
Store     Mix 1  Mix 2  Mix 3  Mix 4  Mix 5  Mix 6  matcha  sakura  yuzu  hojicha  ume  azuki  Surplus  Short
Store 1      40      0      0      0      0     21     960       0     0        0    0    504        0      0
Store 2       7     37      0     31      7     15     168     888     0      744  168    360        0      0
Store 3       0     35     13     13     40     20       0     840   312      312  960    480        0      0
Store 4      33      0     26      5      5     20     792       0   624      120  120    480        0      0
Store 5      21     27     19     38     22     36     504     648   456      912  528    864        0      0
Store 6       0     33      0     32     27      0       0     792     0      768  648      0        0      0
Store 7      15     35     24     23     24     29     360     840   576      552  576    696        0      0
Store 8       6      0     24      0      9     29     144       0   576        0  216    696        0      0
Store 9       0      0      0      7     34     34       0       0     0      168  816    816        0      0
Store 10      0     24     29     35      0      0       0     576   696      840    0      0        0      0
Store 11      0     38     17     33     17     14       0     912   408      792  408    336        0      0
Store 12     27     16     35      0      4     33     648     384   840        0   96    792        0      0
Store 13     16      0     27      6      0      0     384       0   648      144    0      0        0      0
Store 14     33      0      0     37     39     17     792       0     0      888  936    408        0      0
Store 15     15      0      6      0     23      0     360       0   144        0  552      0        0      0
Store 16     18      0      8      0     31      0     432       0   192        0  744      0        0      0
Store 17     13      0     12     34      0      0     312       0   288      816    0      0        0      0
Store 18      9     23      0     40      0      0     216     552     0      960    0      0        0      0
