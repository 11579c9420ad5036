store,flavor,wanted,minimum,shelf
Total Mart,matcha,16,,
Total Mart,total choco,8,,
Kita Senju,matcha,32,,
Kita Senju,total choco,16,,
KitaSenju,matcha,48,,
KitaSenju,total choco,24,,
