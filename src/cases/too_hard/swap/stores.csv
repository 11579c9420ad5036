store,flavor,wanted
Depot 1,matcha,0
Depot 1,sakura,887568
Depot 1,yuzu,100296
Depot 1,hojicha,0
Depot 1,ume,0
Depot 1,azuki,0
Depot 2,sakura,370968
Depot 2,hojicha,442512
Depot 3,matcha,926016
Depot 3,yuzu,718536
Depot 4,matcha,806808
Depot 4,yuzu,893424
Depot 4,ume,277992
Depot 4,azuki,277992
Depot 5,matcha,327408
Depot 5,sakura,664848
Depot 6,hojicha,440664
Depot 6,ume,253848
Depot 6,azuki,253848
Depot 7,matcha,429864
Depot 7,hojicha,877800
Depot 7,ume,284988
Depot 7,azuki,284988
Depot 8,matcha,734088
Depot 8,sakura,407400
Depot 8,yuzu,536808
Depot 9,sakura,209616
Depot 9,yuzu,214512
Depot 9,hojicha,423432
Depot 10,matcha,518904
Depot 10,sakura,102720
Depot 10,yuzu,774576
Depot 10,hojicha,762312
