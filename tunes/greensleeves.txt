# A five-string banjo in "sawmill" tuning. The short fifth string starts at fret 5.
title: Greensleeves
strings: G4@5 D3 G3 C4 D4
frets: 22
reach: 4
tempo: 160

G3:1 | Bb3:2 C4:1 | D4:3/2 Eb4:1/2 D4:1 | C4:2 A3:1 | F3:3/2 G3:1/2 A3:1 |
Bb3:2 G3:1 | G3:3/2 F#3:1/2 G3:1 | A3:2 F#3:1 | D3:2 G3:1 |
Bb3:2 C4:1 | D4:3/2 Eb4:1/2 D4:1 | C4:2 A3:1 | F3:3/2 G3:1/2 A3:1 |
Bb3:3/2 A3:1/2 G3:1 | F#3:3/2 E3:1/2 F#3:1 | G3:3 | G3:2 r:1 |

F4:3 | F4:3/2 E4:1/2 D4:1 | C4:2 A3:1 | F3:3/2 G3:1/2 A3:1 |
Bb3:2 G3:1 | G3:3/2 F#3:1/2 G3:1 | A3:2 F#3:1 | D3:3 |
F4:3 | F4:3/2 E4:1/2 D4:1 | C4:2 A3:1 | F3:3/2 G3:1/2 A3:1 |
Bb3:3/2 A3:1/2 G3:1 | F#3:3/2 E3:1/2 F#3:1 | G3:3 |
