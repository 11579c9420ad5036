store,flavor,wanted,minimum,shelf
Depot 1,matcha,4056,4055,4057
Depot 1,sakura,7488,7487,7489
Depot 1,yuzu,0,0,1
Depot 1,hojicha,6144,6143,6145
Depot 1,ume,0,0,1
Depot 1,azuki,3792,3791,3793
Depot 1,kinako,0,0,1
Depot 1,melon,0,0,1
Depot 2,matcha,0,0,1
Depot 2,sakura,0,0,1
Depot 2,yuzu,0,0,1
Depot 2,hojicha,0,0,1
Depot 2,ume,5400,5399,5401
Depot 2,azuki,0,0,1
Depot 2,kinako,3540,3539,3541
Depot 2,melon,3540,3539,3541
Depot 3,matcha,4248,4247,4249
Depot 3,sakura,6240,6239,6241
Depot 3,yuzu,0,0,1
Depot 3,hojicha,2976,2975,2977
Depot 3,ume,0,0,1
Depot 3,azuki,0,0,1
Depot 3,kinako,0,0,1
Depot 3,melon,0,0,1
Depot 4,matcha,3240,3239,3241
Depot 4,sakura,0,0,1
Depot 4,yuzu,0,0,1
Depot 4,hojicha,0,0,1
Depot 4,ume,0,0,1
Depot 4,azuki,0,0,1
Depot 4,kinako,1992,1991,1993
Depot 4,melon,1992,1991,1993
Depot 5,matcha,1200,1199,1201
Depot 5,sakura,0,0,1
Depot 5,yuzu,0,0,1
Depot 5,hojicha,5640,5639,5641
Depot 5,ume,3552,3551,3553
Depot 5,azuki,7512,7511,7513
Depot 5,kinako,0,0,1
Depot 5,melon,0,0,1
Depot 6,matcha,0,0,1
Depot 6,sakura,0,0,1
Depot 6,yuzu,3936,3935,3937
Depot 6,hojicha,6480,6479,6481
Depot 6,ume,6024,6023,6025
Depot 6,azuki,9072,9071,9073
Depot 6,kinako,0,0,1
Depot 6,melon,0,0,1
Depot 7,matcha,0,0,1
Depot 7,sakura,0,0,1
Depot 7,yuzu,0,0,1
Depot 7,hojicha,9456,9455,9457
Depot 7,ume,4008,4007,4009
Depot 7,azuki,0,0,1
Depot 7,kinako,4164,4163,4165
Depot 7,melon,4164,4163,4165
Depot 8,matcha,0,0,1
Depot 8,sakura,5256,5255,5257
Depot 8,yuzu,5448,5447,5449
Depot 8,hojicha,7104,7103,7105
Depot 8,ume,0,0,1
Depot 8,azuki,0,0,1
Depot 8,kinako,4212,4211,4213
Depot 8,melon,4212,4211,4213
Depot 9,matcha,5112,5111,5113
Depot 9,sakura,4656,4655,4657
Depot 9,yuzu,2664,2663,2665
Depot 9,hojicha,4584,4583,4585
Depot 9,ume,5232,5231,5233
Depot 9,azuki,5808,5807,5809
Depot 9,kinako,4752,4751,4753
Depot 9,melon,4752,4751,4753
Depot 10,matcha,0,0,1
Depot 10,sakura,3264,3263,3265
Depot 10,yuzu,3600,3599,3601
Depot 10,hojicha,0,0,1
Depot 10,ume,0,0,1
Depot 10,azuki,8280,8279,8281
Depot 10,kinako,2568,2567,2569
Depot 10,melon,2568,2567,2569
Depot 11,matcha,6264,6263,6265
Depot 11,sakura,0,0,1
Depot 11,yuzu,3336,3335,3337
Depot 11,hojicha,0,0,1
Depot 11,ume,0,0,1
Depot 11,azuki,0,0,1
Depot 11,kinako,0,0,1
Depot 11,melon,0,0,1
Depot 12,matcha,0,0,1
Depot 12,sakura,0,0,1
Depot 12,yuzu,9072,9071,9073
Depot 12,hojicha,8448,8447,8449
Depot 12,ume,0,0,1
Depot 12,azuki,0,0,1
Depot 12,kinako,0,0,1
Depot 12,melon,0,0,1
Depot 13,matcha,5784,5783,5785
Depot 13,sakura,5400,5399,5401
Depot 13,yuzu,2016,2015,2017
Depot 13,hojicha,0,0,1
Depot 13,ume,0,0,1
Depot 13,azuki,8256,8255,8257
Depot 13,kinako,0,0,1
Depot 13,melon,0,0,1
Depot 14,matcha,0,0,1
Depot 14,sakura,0,0,1
Depot 14,yuzu,3144,3143,3145
Depot 14,hojicha,0,0,1
Depot 14,ume,8472,8471,8473
Depot 14,azuki,0,0,1
Depot 14,kinako,0,0,1
Depot 14,melon,0,0,1
