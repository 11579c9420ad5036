store,flavor,wanted
Depot 1,matcha,24864
Depot 1,sakura,95352
Depot 1,yuzu,50904
Depot 1,hojicha,0
Depot 1,ume,0
Depot 1,azuki,31944
Depot 1,kinako,31944
Depot 2,matcha,24840
Depot 2,yuzu,14328
Depot 2,hojicha,47568
Depot 2,ume,75072
Depot 2,azuki,34104
Depot 2,kinako,34104
Depot 3,hojicha,43008
Depot 3,ume,33168
Depot 3,azuki,18180
Depot 3,kinako,18180
Depot 4,matcha,87048
Depot 4,sakura,41280
Depot 4,ume,39408
Depot 5,matcha,33432
Depot 5,hojicha,50712
Depot 5,azuki,18288
Depot 5,kinako,18288
Depot 6,sakura,67128
Depot 6,ume,89040
Depot 7,matcha,47952
Depot 7,ume,50472
Depot 7,azuki,21168
Depot 7,kinako,21168
Depot 8,matcha,88656
Depot 8,sakura,13584
Depot 8,azuki,12864
Depot 8,kinako,12864
Depot 9,sakura,59304
Depot 9,yuzu,83400
Depot 10,yuzu,53016
Depot 10,ume,47040
Depot 11,yuzu,60864
Depot 11,ume,94464
Depot 11,azuki,6072
Depot 11,kinako,6072
Depot 12,sakura,35040
Depot 12,yuzu,15408
Depot 12,hojicha,94104
