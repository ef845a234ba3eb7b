# Notes

## Open questions about the spec
None.

## Rules that must always hold
1. Every string and fret that I'm told to play gives exactly the pitch that I wrote.
2. A note that my instrument can't play is named, and never moved to another octave. A note that it can play is never left out.
3. I'm never asked to stretch further than my reach, counting the fingers that still hold earlier notes, or to cross my fingers.
4. A string sounds only one note at a time.
5. A note rings until its string is plucked again or released, and no longer.
6. A shift is marked awkward exactly when my hand hasn't the time for it, and no other fingering that plays each written note one way has fewer of those, as the tune is played.
7. A note or a string that I wrote with its sharp first, and with an octave, is never dropped without a word.
8. In an easy shift, every pressed note has stopped early enough for my hand to arrive in time.
9. A note that I wrote once is fingered the same way each time.
10. I hear exactly the notes that the signs call for, in order, with the fingering that's printed.
11. The rules for reach, ringing and the hand's time hold across every repeat and ending.
12. I'm never told to press at or behind the capo, or past the neck's last fret.
13. Every pressed note's position is the last one printed at or before it in its row.
14. Saving a picture or a sound never destroys a file that holds anything else.
15. Every length that's accepted is a whole number, a fraction, or a decimal that ends in a digit, and lasts exactly that many beats.
16. A setting that I wrote in the middle of the melody never quietly changes the notes before it.

## Other rules
- There are no chords. Notes are plucked one at a time, and overlap only by ringing.
- Reach is a count of frets, from the index finger's to the little finger's, both included. It's the same all along the neck.
- A rest damps every string, open ones too.
- An unplayable note keeps its time, and the files are still written.
- An open string rings until it's plucked again or there's a rest. A pressed note also stops when its finger is needed for another note, when the hand sets off for another position, or when a note a semitone away is played, since a player would lift that finger.
- The hand sets off as late as it can: at the start of the last open string, rest or unplayable note from which it still arrives in time. If none is early enough, it sets off at the first of them, and if there are none, as the next note begins. This goes by the tune's own tempo, whatever `--speed` is.
- Other strings ring on through an unplayable note, except for pressed ones if the hand travels then.
- Strings that still ring after the last note get three more seconds of sound.
- The first note of each bar is plucked a little harder, each time it's played. Bars needn't be equally long.
- The loudest moment of every WAV file has the same level.
- Among fingerings with equally few awkward shifts, it prefers open strings, low frets, strong fingers and few other shifts, and avoids pressing a short string. In a run of notes that are each shorter than a twentieth of a second, and could be open or pressed, it may miss the very best by those preferences.
- In a tune with repeat signs, a note that an open string has is always played open, on the first such string. That never costs an awkward shift. The preferences choose all the other notes, as the tune is played.
- A second ending has no closing sign, so the next section needs its own `|:`. A tune that ends at `:|2` or `:|:` is refused.
- A note's name and octave after any number of `#` is refused, even in a heading such as `##A1`. `#F` and `#B#9` name no note, and are comments.
- The fingers spread evenly over the reach. Each can tuck back as far as the previous finger's fret. There are no barres, and the thumb presses nothing.
- Each row of tablature gives the hand's position again, so that she can start from any row.
- In the picture, every position that's shown starts a bracket of its own, even if the hand doesn't move.
- Frets are numbered in order along the neck. So the first fret of a string that starts at fret 5 is 6.
- With a capo, a short string's frets are counted from the capo too. So with `capo: 2`, the first fret of `G4@5` is 4, though the heading still says `G4@5`.
- A string that only the capo holds is an open string, in how it rings and sounds. The preference for low frets counts them from the capo.
- Pitches run from C0 to B9, in equal temperament with A4 at 440 Hz. A neck has at most 119 frets, which is that whole range.
- A length is at most 10,000 beats, and has to be a whole number of 20,160ths of a beat. Others, such as 0.333, are refused and not rounded.
- A setting can be given only once. One that has only bar lines or repeat signs after it, even a `:|`, counts as after the melody.
- A line ends at LF, CR LF, a lone CR, a vertical tab, U+0085, U+2028 or U+2029. Byte order marks are ignored.
- A title with a tab, another control character or a mark of text direction is refused.
- A tune with no notes is refused. So is a WAV file for a tune of over 13 hours, which is about all that the format holds.
- The sound and the picture go to files, and a pipe is refused with exit code 3. `--svg /dev/stdout` works, wherever the shell sends it, but the text follows the picture.
- What a file holds is looked at once, before either output is made. One that can't be read is refused with exit code 3.
- If `--svg` and `--wav` name the same file, the command is refused. If that can only be seen once the file exists, as on a disk that ignores case, it gets the sound and the exit code is 3.
