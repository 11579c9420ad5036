Keep the current mixes: no set that was tried beats them.
Mixes    Unserved stores  Units off  Exact fits
Current                0         12      1 of 2

Recipes, for cartons of 12
Mix     matcha  yuzu  Cartons to pack
Green        8     4                4
Citrus       4     8                1

Orders: cartons of each mix, then units of each flavor (over or under what's wanted)
Store  Green  Citrus  matcha      yuzu  Surplus  Short
Ueno       1       1      12        12        0      0
Uji        3       0      24  (+12) 12       12      0

Why an exact fit is impossible
  The numbers divide, but it would take a negative number of cartons.
    Uji
