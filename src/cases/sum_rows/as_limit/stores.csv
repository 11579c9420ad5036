store,flavor,wanted,minimum,shelf
上野,抹茶,16,,
上野,柚子,8,,
渋谷,抹茶,32,,
渋谷,柚子,16,,
渋谷,合計,,,30
