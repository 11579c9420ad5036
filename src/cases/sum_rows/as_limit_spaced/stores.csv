store,flavor,wanted,minimum,shelf
渋谷,matcha,48,,
渋谷,合　　計,,,30
