# Reviews

## 2027-01-08, at 0b70231 (after the capo)
**No bug found.**

What I tried, all through the built program:
- About 10,000 random tunes, with capos, short strings, uneven `steps:`, repeats and endings, read back against a separate model. It checked pitches, reach, the capo and the last fret, shown positions, signs, `!` marks, counts, messages and the picture's frets. For tunes without signs, it also found the fewest awkward shifts by its own search.
- The edges of `capo:`, and odd lengths, comments, signs, spaces and titles.
- The pitches and silences in three WAV files with a capo, one with endings, and the look of one picture.
- Links, pipes, devices, a full disk, a closed output, a tune cut short or given twice, and the program piped into itself.
- Size. 200,000 notes with a picture take 2.5 s, and 50,000 sections take 3.2 s and 665 MB. Repeats are slow only on unreal instruments: 50 notes take 16 s with 119 frets and a reach of 119.

### For the owner to decide
README.md or NOTES.md allows each of these, but each could hurt a user.
1. **A sharp written first, with no octave, silently drops the rest of its line.** `G3 A3 #F G4 A4 B4` gives two notes, and `strings: D3 #F A3 D4` gives an instrument with one string, both with exit code 0. `#F:1/2` and a stray sharp, as in `F4 # G4`, are comments too. Rule 7 reads as if `#F` would be caught. Should a `#` that's joined to just a note's letter be refused?
2. **The page doesn't say what a capo does to a short string.** With `G4@5` and `capo: 2`, G4 is printed as that string open. If she has spiked it at fret 7, and takes "capo 2" to cover that, she plays A4. Likewise, `capo: 1` on a dulcimer raises D3 to E3, and not by the ticket's one semitone. Both are open questions in NOTES.md.
3. **A tune is protected only if its start can be read as one.** `--svg other.txt` replaces another tune, with exit code 0, if that one's first word is mistyped (`titel: x`) or it's saved as UTF-16. The tune that's being played is always safe from it.
4. **Standard output isn't checked.** `tune.txt --svg a.svg > a.svg` loses the text, with exit code 0. `tune.txt >> tune.txt` adds the tablature to the tune, which is then refused.

## 2027-01-08, at e77c902 (a second look at the same code)
**No bug found.**

I looked where the first review didn't, all through the built program:
- Ringing. For about 2,000 random tunes with capos, repeats and endings, I worked out from the printed fingering when each note should stop. The picture's bands agreed at every note, and so did three of the WAV file's samples in each note, at four speeds. The string's tone was copied from the program, so it wasn't judged.
- The same tunes with one thing changed. `--speed` changes no text. A capo gives the same fingering and sound as raised strings on a shorter neck, except that a short string is still avoided once the capo has reached it.
- Signs: every sequence of up to six words from a note, `|` and the five signs, and of up to six signs with notes between them. All 156,631 were accepted or refused as README.md says, with the right count of notes and no panic.
- Titles with markup, joiners and noncharacters, which all gave well-formed pictures. I looked at two pictures, with 12 strings, `♭` in names, a Hebrew title, one-note sections and an ending that runs over a row.
- Options in any order, odd file names, four runs saving to one file at once, and runs killed while saving, which leave the old file whole.
- Size. A WAV file of exactly 13 hours has the right length in its header, and 1/64 of a beat more is refused. An hour of ringing guitar takes 44 s. 2,000 notes take at most 2.2 s on a 12-string guitar, a 24-string lute or a mandolin, with a repeat or in a tremolo.

### For the owner to decide
These are besides the four above. None breaks a written rule, but each could hurt a user.
1. **A dot after a length is dropped without a word.** `G3:2.` is two beats, with exit code 0, though a musician who writes a dotted note means three. `G3:1.` is one beat, and that carries over to the notes after it. Yet `G3:1/2.` is refused. Should any length that ends in a dot be refused?
2. **A setting in the middle of a tune changes what came before it.** With `G3 A3 |`, then `tempo: 200`, then `B3 D4`, the whole tune is at 200, with exit code 0. The same goes for `capo:`. NOTES.md says so, but README.md doesn't, and only the heading would tell her.
3. **On a dulcimer with a 6+ fret, the higher frets don't have the numbers that players use.** With `strings: D3 A3 D4` and `steps: 2 2 1 2 2 1 1 1`, D5 is printed as fret 8, which players call 7. At the fret that she calls 8, she gets E5. NOTES.md says so, but neither README.md nor the page does.
4. **Avoiding every awkward shift can send a beginner far up the neck.** In tunes/soldiers-joy.txt, 85 of the 100 pressed notes are at frets 14 to 17, and the tune opens at fret 16 of the lowest string. She can't ask for lower frets at the price of a shift.
