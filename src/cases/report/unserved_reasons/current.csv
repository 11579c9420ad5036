mix,flavor,units
Spring,matcha,8
Spring,sakura,4
