# Reviews

## 2027-01-08, at 0b70231 (after the capo)
**No bug found.**

What I tried, all through the built program:
- About 10,000 random tunes, with capos, short strings, uneven `steps:`, repeats and endings, read back against a separate model. It checked pitches, reach, the capo and the last fret, shown positions, signs, `!` marks, counts, messages and the picture's frets. For tunes without signs, it also found the fewest awkward shifts by its own search.
- The edges of `capo:`, and odd lengths, comments, signs, spaces and titles.
- The pitches and silences in three WAV files with a capo, one with endings, and the look of one picture.
- Links, pipes, devices, a full disk, a closed output, a tune cut short or given twice, and the program piped into itself.
- Size. 200,000 notes with a picture take 2.5 s, and 50,000 sections take 3.2 s and 665 MB. Repeats are slow only on unreal instruments: 50 notes take 16 s with 119 frets and a reach of 119.

### For the owner to decide
README.md or NOTES.md allows each of these, but each could hurt a user.
1. **A sharp written first, with no octave, silently drops the rest of its line.** `G3 A3 #F G4 A4 B4` gives two notes, and `strings: D3 #F A3 D4` gives an instrument with one string, both with exit code 0. `#F:1/2` and a stray sharp, as in `F4 # G4`, are comments too. Rule 7 reads as if `#F` would be caught. Should a `#` that's joined to just a note's letter be refused?
2. **The page doesn't say what a capo does to a short string.** With `G4@5` and `capo: 2`, G4 is printed as that string open. If she has spiked it at fret 7, and takes "capo 2" to cover that, she plays A4. Likewise, `capo: 1` on a dulcimer raises D3 to E3, and not by the ticket's one semitone. Both are open questions in NOTES.md.
3. **A tune is protected only if its start can be read as one.** `--svg other.txt` replaces another tune, with exit code 0, if that one's first word is mistyped (`titel: x`) or it's saved as UTF-16. The tune that's being played is always safe from it.
4. **Standard output isn't checked.** `tune.txt --svg a.svg > a.svg` loses the text, with exit code 0. `tune.txt >> tune.txt` adds the tablature to the tune, which is then refused.
