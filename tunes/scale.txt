title: Up the Neck
strings: G4@5 D3 G3 C4 D4   # string 1 comes last, and G4@5 starts at fret 5
frets: 22
reach: 4                    # frets from index finger to little finger
tempo: 120

G3:1/2 A3 B3 C4 D4 E4 F#4 G4 | A4:1 B4 D5 r |
