mix,flavor,units
U1,F1,24
U2,F2,24
U3,F3,24
U4,F4,24
U5,F5,24
U6,F6,24
U7,F7,24
U8,F8,24
U9,F9,24
U10,F10,24
U11,F11,24
U12,F12,24
U13,F13,24
U14,F14,24
U15,F15,24
U16,F16,24
U17,F17,24
U18,F18,24
U19,F19,24
U20,F20,24
U21,F21,24
U22,F22,24
U23,F23,24
U24,F24,24
U25,F25,24
U26,F26,24
U27,F27,24
U28,F28,24
U29,F29,24
U30,F30,24
