store,flavor,wanted
Store 1,matcha,960
Store 1,sakura,0
Store 1,yuzu,0
Store 1,hojicha,0
Store 1,ume,0
Store 1,azuki,504
Store 2,matcha,168
Store 2,sakura,888
Store 2,hojicha,744
Store 2,ume,168
Store 2,azuki,360
Store 3,sakura,840
Store 3,yuzu,312
Store 3,hojicha,312
Store 3,ume,960
Store 3,azuki,480
Store 4,matcha,792
Store 4,yuzu,624
Store 4,hojicha,120
Store 4,ume,120
Store 4,azuki,480
Store 5,matcha,504
Store 5,sakura,648
Store 5,yuzu,456
Store 5,hojicha,912
Store 5,ume,528
Store 5,azuki,864
Store 6,sakura,792
Store 6,hojicha,768
Store 6,ume,648
Store 7,matcha,360
Store 7,sakura,840
Store 7,yuzu,576
Store 7,hojicha,552
Store 7,ume,576
Store 7,azuki,696
Store 8,matcha,144
Store 8,yuzu,576
Store 8,ume,216
Store 8,azuki,696
Store 9,hojicha,168
Store 9,ume,816
Store 9,azuki,816
Store 10,sakura,576
Store 10,yuzu,696
Store 10,hojicha,840
Store 11,sakura,912
Store 11,yuzu,408
Store 11,hojicha,792
Store 11,ume,408
Store 11,azuki,336
Store 12,matcha,648
Store 12,sakura,384
Store 12,yuzu,840
Store 12,ume,96
Store 12,azuki,792
Store 13,matcha,384
Store 13,yuzu,648
Store 13,hojicha,144
Store 14,matcha,792
Store 14,hojicha,888
Store 14,ume,936
Store 14,azuki,408
Store 15,matcha,360
Store 15,yuzu,144
Store 15,ume,552
Store 16,matcha,432
Store 16,yuzu,192
Store 16,ume,744
Store 17,matcha,312
Store 17,yuzu,288
Store 17,hojicha,816
Store 18,matcha,216
Store 18,sakura,552
Store 18,hojicha,960
