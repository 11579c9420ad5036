store,flavor,wanted,minimum,shelf
渋谷,matcha,24,,
渋谷,yuzu,24,,
渋谷,合　計,48,,50
