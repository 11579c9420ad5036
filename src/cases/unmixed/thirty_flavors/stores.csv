store,flavor,wanted,minimum,shelf
Shibuya,F1,35,,
Shibuya,F2,39,,
Shibuya,F3,61,,
Shibuya,F4,33,,
Shibuya,F5,33,,
Shibuya,F6,62,,
Shibuya,F7,57,,
Shibuya,F8,38,,
Shibuya,F9,83,,
Shibuya,F10,58,,
Shibuya,F11,35,,
Shibuya,F12,33,,
Shibuya,F13,83,,
Shibuya,F14,58,,
Shibuya,F15,35,,
Shibuya,F16,63,,
Shibuya,F17,83,,
Shibuya,F18,38,,
Shibuya,F19,63,,
Shibuya,F20,62,,
Shibuya,F21,34,,
Shibuya,F22,37,,
Shibuya,F23,57,,
Shibuya,F24,83,,
Shibuya,F25,35,,
Shibuya,F26,87,,
Shibuya,F27,62,,
Shibuya,F28,37,,
Shibuya,F29,62,,
Shibuya,F30,61,,
Ueno,F1,58,58,
Ueno,F2,35,,35
Ueno,F3,57,,
Ueno,F4,33,33,
Ueno,F5,63,,63
Ueno,F6,62,,
Ueno,F7,87,87,
Ueno,F8,63,,63
Ueno,F9,58,,
Ueno,F10,82,82,
Ueno,F11,37,,37
Ueno,F12,39,,
Ueno,F13,85,85,
Ueno,F14,58,,58
Ueno,F15,61,,
Ueno,F16,86,86,
Ueno,F17,63,,63
Ueno,F18,82,,
Ueno,F19,57,57,
Ueno,F20,39,,39
Ueno,F21,35,,
Ueno,F22,86,86,
Ueno,F23,33,,33
Ueno,F24,58,,
Ueno,F25,61,61,
Ueno,F26,33,,33
Ueno,F27,63,,
Ueno,F28,35,35,
Ueno,F29,87,,87
Ueno,F30,57,,
