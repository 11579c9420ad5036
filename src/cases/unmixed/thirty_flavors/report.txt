Keep the current mixes: no set that was tried beats them.
Mixes    Unserved stores  Units off  Exact fits
Current                0        650      0 of 2

Recipes, for cartons of 24
Mix  F1  F2  F3  F4  F5  F6  F7  F8  F9  F10  F11  F12  F13  F14  F15  F16  F17  F18  F19  F20  F21  F22  F23  F24  F25  F26  F27  F28  F29  F30  Cartons to pack
U1   24   0   0   0   0   0   0   0   0    0    0    0    0    0    0    0    0    0    0    0    0    0    0    0    0    0    0    0    0    0                4
U2    0  24   0   0   0   0   0   0   0    0    0    0    0    0    0    0    0    0    0    0    0    0    0    0    0    0    0    0    0    0                3
U3    0   0  24   0   0   0   0   0   0    0    0    0    0    0    0    0    0    0    0    0    0    0    0    0    0    0    0    0    0    0                5
U4    0   0   0  24   0   0   0   0   0    0    0    0    0    0    0    0    0    0    0    0    0    0    0    0    0    0    0    0    0    0                3
U5    0   0   0   0  24   0   0   0   0    0    0    0    0    0    0    0    0    0    0    0    0    0    0    0    0    0    0    0    0    0                3
U6    0   0   0   0   0  24   0   0   0    0    0    0    0    0    0    0    0    0    0    0    0    0    0    0    0    0    0    0    0    0                6
U7    0   0   0   0   0   0  24   0   0    0    0    0    0    0    0    0    0    0    0    0    0    0    0    0    0    0    0    0    0    0                6
U8    0   0   0   0   0   0   0  24   0    0    0    0    0    0    0    0    0    0    0    0    0    0    0    0    0    0    0    0    0    0                4
U9    0   0   0   0   0   0   0   0  24    0    0    0    0    0    0    0    0    0    0    0    0    0    0    0    0    0    0    0    0    0                5
U10   0   0   0   0   0   0   0   0   0   24    0    0    0    0    0    0    0    0    0    0    0    0    0    0    0    0    0    0    0    0                6
U11   0   0   0   0   0   0   0   0   0    0   24    0    0    0    0    0    0    0    0    0    0    0    0    0    0    0    0    0    0    0                2
U12   0   0   0   0   0   0   0   0   0    0    0   24    0    0    0    0    0    0    0    0    0    0    0    0    0    0    0    0    0    0                3
U13   0   0   0   0   0   0   0   0   0    0    0    0   24    0    0    0    0    0    0    0    0    0    0    0    0    0    0    0    0    0                7
U14   0   0   0   0   0   0   0   0   0    0    0    0    0   24    0    0    0    0    0    0    0    0    0    0    0    0    0    0    0    0                4
U15   0   0   0   0   0   0   0   0   0    0    0    0    0    0   24    0    0    0    0    0    0    0    0    0    0    0    0    0    0    0                4
U16   0   0   0   0   0   0   0   0   0    0    0    0    0    0    0   24    0    0    0    0    0    0    0    0    0    0    0    0    0    0                7
U17   0   0   0   0   0   0   0   0   0    0    0    0    0    0    0    0   24    0    0    0    0    0    0    0    0    0    0    0    0    0                5
U18   0   0   0   0   0   0   0   0   0    0    0    0    0    0    0    0    0   24    0    0    0    0    0    0    0    0    0    0    0    0                5
U19   0   0   0   0   0   0   0   0   0    0    0    0    0    0    0    0    0    0   24    0    0    0    0    0    0    0    0    0    0    0                6
U20   0   0   0   0   0   0   0   0   0    0    0    0    0    0    0    0    0    0    0   24    0    0    0    0    0    0    0    0    0    0                4
U21   0   0   0   0   0   0   0   0   0    0    0    0    0    0    0    0    0    0    0    0   24    0    0    0    0    0    0    0    0    0                2
U22   0   0   0   0   0   0   0   0   0    0    0    0    0    0    0    0    0    0    0    0    0   24    0    0    0    0    0    0    0    0                6
U23   0   0   0   0   0   0   0   0   0    0    0    0    0    0    0    0    0    0    0    0    0    0   24    0    0    0    0    0    0    0                3
U24   0   0   0   0   0   0   0   0   0    0    0    0    0    0    0    0    0    0    0    0    0    0    0   24    0    0    0    0    0    0                5
U25   0   0   0   0   0   0   0   0   0    0    0    0    0    0    0    0    0    0    0    0    0    0    0    0   24    0    0    0    0    0                4
U26   0   0   0   0   0   0   0   0   0    0    0    0    0    0    0    0    0    0    0    0    0    0    0    0    0   24    0    0    0    0                5
U27   0   0   0   0   0   0   0   0   0    0    0    0    0    0    0    0    0    0    0    0    0    0    0    0    0    0   24    0    0    0                6
U28   0   0   0   0   0   0   0   0   0    0    0    0    0    0    0    0    0    0    0    0    0    0    0    0    0    0    0   24    0    0                4
U29   0   0   0   0   0   0   0   0   0    0    0    0    0    0    0    0    0    0    0    0    0    0    0    0    0    0    0    0   24    0                6
U30   0   0   0   0   0   0   0   0   0    0    0    0    0    0    0    0    0    0    0    0    0    0    0    0    0    0    0    0    0   24                5

Orders: cartons of each mix, then units of each flavor (over or under what's wanted)
Store    U1  U2  U3  U4  U5  U6  U7  U8  U9  U10  U11  U12  U13  U14  U15  U16  U17  U18  U19  U20  U21  U22  U23  U24  U25  U26  U27  U28  U29  U30        F1        F2        F3        F4        F5        F6       F7        F8        F9       F10       F11      F12       F13       F14       F15       F16       F17       F18       F19       F20       F21       F22      F23       F24       F25      F26       F27       F28       F29       F30  Surplus  Short
Shibuya   1   2   3   1   1   3   2   2   3    2    1    1    3    2    1    3    3    2    3    3    1    2    2    3    1    4    3    2    3    3  (-11) 24   (+9) 48  (+11) 72   (-9) 24   (-9) 24  (+10) 72  (-9) 48  (+10) 48  (-11) 72  (-10) 48  (-11) 24  (-9) 24  (-11) 72  (-10) 48  (-11) 24   (+9) 72  (-11) 72  (+10) 48   (+9) 72  (+10) 72  (-10) 24  (+11) 48  (-9) 48  (-11) 72  (-11) 24  (+9) 96  (+10) 72  (+11) 48  (+10) 72  (+11) 72      140    163
Ueno      3   1   2   2   2   3   4   2   2    4    1    2    4    2    3    4    2    3    3    1    1    4    1    2    3    1    3    2    3    2  (+14) 72  (-11) 24   (-9) 48  (+15) 48  (-15) 48  (+10) 72  (+9) 96  (-15) 48  (-10) 48  (+14) 96  (-13) 24  (+9) 48  (+11) 96  (-10) 48  (+11) 72  (+10) 96  (-15) 48  (-10) 72  (+15) 72  (-15) 24  (-11) 24  (+10) 96  (-9) 24  (-10) 48  (+11) 72  (-9) 24   (+9) 72  (+13) 48  (-15) 72   (-9) 48      161    186

Why an exact fit is impossible
  Every order totals a multiple of the carton size, 24.
    Shibuya would need 1607, which leaves 23
    Ueno would need 1753, which leaves 1
  In every mix, and so in every order, F1 is a multiple of 24.
    Shibuya would need 35, which leaves 11
    Ueno would need 58, which leaves 10
  In every mix, and so in every order, F2 is a multiple of 24.
    Shibuya would need 39, which leaves 15
    Ueno would need 35, which leaves 11
  In every mix, and so in every order, F3 is a multiple of 24.
    Shibuya would need 61, which leaves 13
    Ueno would need 57, which leaves 9
  In every mix, and so in every order, F4 is a multiple of 24.
    Shibuya would need 33, which leaves 9
    Ueno would need 33, which leaves 9
  In every mix, and so in every order, F5 is a multiple of 24.
    Shibuya would need 33, which leaves 9
    Ueno would need 63, which leaves 15
  In every mix, and so in every order, F6 is a multiple of 24.
    Shibuya would need 62, which leaves 14
    Ueno would need 62, which leaves 14
  In every mix, and so in every order, F7 is a multiple of 24.
    Shibuya would need 57, which leaves 9
    Ueno would need 87, which leaves 15
  In every mix, and so in every order, F8 is a multiple of 24.
    Shibuya would need 38, which leaves 14
    Ueno would need 63, which leaves 15
  In every mix, and so in every order, F9 is a multiple of 24.
    Shibuya would need 83, which leaves 11
    Ueno would need 58, which leaves 10
  In every mix, and so in every order, F10 is a multiple of 24.
    Shibuya would need 58, which leaves 10
    Ueno would need 82, which leaves 10
  In every mix, and so in every order, F11 is a multiple of 24.
    Shibuya would need 35, which leaves 11
    Ueno would need 37, which leaves 13
  In every mix, and so in every order, F12 is a multiple of 24.
    Shibuya would need 33, which leaves 9
    Ueno would need 39, which leaves 15
  In every mix, and so in every order, F13 is a multiple of 24.
    Shibuya would need 83, which leaves 11
    Ueno would need 85, which leaves 13
  In every mix, and so in every order, F14 is a multiple of 24.
    Shibuya would need 58, which leaves 10
    Ueno would need 58, which leaves 10
  In every mix, and so in every order, F15 is a multiple of 24.
    Shibuya would need 35, which leaves 11
    Ueno would need 61, which leaves 13
  In every mix, and so in every order, F16 is a multiple of 24.
    Shibuya would need 63, which leaves 15
    Ueno would need 86, which leaves 14
  In every mix, and so in every order, F17 is a multiple of 24.
    Shibuya would need 83, which leaves 11
    Ueno would need 63, which leaves 15
  In every mix, and so in every order, F18 is a multiple of 24.
    Shibuya would need 38, which leaves 14
    Ueno would need 82, which leaves 10
  In every mix, and so in every order, F19 is a multiple of 24.
    Shibuya would need 63, which leaves 15
    Ueno would need 57, which leaves 9
  In every mix, and so in every order, F20 is a multiple of 24.
    Shibuya would need 62, which leaves 14
    Ueno would need 39, which leaves 15
  In every mix, and so in every order, F21 is a multiple of 24.
    Shibuya would need 34, which leaves 10
    Ueno would need 35, which leaves 11
  In every mix, and so in every order, F22 is a multiple of 24.
    Shibuya would need 37, which leaves 13
    Ueno would need 86, which leaves 14
  In every mix, and so in every order, F23 is a multiple of 24.
    Shibuya would need 57, which leaves 9
    Ueno would need 33, which leaves 9
  In every mix, and so in every order, F24 is a multiple of 24.
    Shibuya would need 83, which leaves 11
    Ueno would need 58, which leaves 10
  In every mix, and so in every order, F25 is a multiple of 24.
    Shibuya would need 35, which leaves 11
    Ueno would need 61, which leaves 13
  In every mix, and so in every order, F26 is a multiple of 24.
    Shibuya would need 87, which leaves 15
    Ueno would need 33, which leaves 9
  In every mix, and so in every order, F27 is a multiple of 24.
    Shibuya would need 62, which leaves 14
    Ueno would need 63, which leaves 15
  In every mix, and so in every order, F28 is a multiple of 24.
    Shibuya would need 37, which leaves 13
    Ueno would need 35, which leaves 11
  In every mix, and so in every order, F29 is a multiple of 24.
    Shibuya would need 62, which leaves 14
    Ueno would need 87, which leaves 15
  In every mix, and so in every order, F30 is a multiple of 24.
    Shibuya would need 61, which leaves 13
    Ueno would need 57, which leaves 9
