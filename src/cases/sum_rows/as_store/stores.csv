store,flavor,wanted,minimum,shelf
渋谷,matcha,48,,
上野,matcha,24,,
合計,matcha,72,,
