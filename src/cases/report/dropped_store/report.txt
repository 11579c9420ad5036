Switch to the new mixes: they beat the current ones.
Mixes    Unserved stores  Units off  Exact fits
Current                2         60      1 of 3
New                    1         12      2 of 3
Added: Mix 1
Retired: Even
Warning: Kochi is served today, but not by the new mixes.

Recipes, for cartons of 12
Mix    matcha  yuzu  Cartons to pack
Mix 1      12     0                5

Orders: cartons of each mix, then units of each flavor (over or under what's wanted)
Store     Mix 1  matcha  yuzu  Surplus  Short
Uji           2      24     0        0      0
Nara          3      36     0        0      0
Kochi  unserved

Unserved
  Kochi: it needs at least 6 yuzu, which is in no mix.

Why an exact fit is impossible
  In every mix, and so in every order, matcha is a multiple of 12.
    Kochi would need 6, which leaves 6
  No mix has any yuzu.
    Kochi would need 6
