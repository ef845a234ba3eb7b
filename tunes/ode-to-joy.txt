# A five-string banjo in "double C" tuning, played high up, by a small hand.
title: Ode to Joy
strings: G4@5 C3 G3 C4 D4
frets: 22
reach: 3
tempo: 132

B4:1 B4 C5 D5 | D5 C5 B4 A4 | G4 G4 A4 B4 | B4:3/2 A4:1/2 A4:2 |
B4:1 B4 C5 D5 | D5 C5 B4 A4 | G4 G4 A4 B4 | A4:3/2 G4:1/2 G4:2 |
A4:1 A4 B4 G4 | A4 B4:1/2 C5 B4:1 G4 | A4 B4:1/2 C5 B4:1 A4 | G4 A4 D4:2 |
B4:1 B4 C5 D5 | D5 C5 B4 A4 | G4 G4 A4 B4 | A4:3/2 G4:1/2 G4:2 |
