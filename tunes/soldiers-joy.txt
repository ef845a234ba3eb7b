# A reel in two parts, each with two endings. A five-string banjo in "double D" tuning.
title: Soldier's Joy
strings: A4@5 D3 A3 D4 E4
frets: 22
reach: 4
tempo: 160

F#4:1/2 G4
|: A4:1/2 F#4 D4 F#4 A4 F#4 D4 F#4 | A4:1 D5 D5 C#5:1/2 B4 |
A4 F#4 D4 F#4 A4 F#4 D4 F#4 | G4:1 E4 E4 F#4:1/2 G4 |
A4 F#4 D4 F#4 A4 F#4 D4 F#4 | A4:1 D5 D5 E5:1/2 G5 | F#5 A5 F#5 D5 E5 G5 E5 C#5
|1 D5:1 D5 D5 F#4:1/2 G4 :|2 D5:1 D5 D5 D5:1/2 E5

|: F#5:1/2 E5 F#5 G5 A5:1 G5:1/2 F#5 | E5 D5 E5 F#5 G5:1 F#5:1/2 E5 |
F#5 E5 F#5 G5 A5:1 G5:1/2 F#5 | E5 D5 C#5 B4 A4:1 D5:1/2 E5 |
F#5 E5 F#5 G5 A5:1 G5:1/2 F#5 | E5 D5 E5 F#5 G5:1 E5:1/2 G5 | F#5 A5 F#5 D5 E5 G5 E5 C#5
|1 D5:1 D5 D5 D5:1/2 E5 :|2 D5:1 D5 D5:2 |
