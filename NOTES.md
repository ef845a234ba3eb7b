# Notes

## Open questions about the spec
None.

## Rules that must always hold
1. Every string and fret that I'm told to play gives exactly the pitch that I wrote.
2. A note that my instrument can't play is named, and never moved to another octave. A note that it can play is never left out.
3. I'm never asked to stretch further than my reach, counting the fingers that still hold earlier notes, or to cross my fingers, even across a repeat or an ending.
4. A string sounds only one note at a time.
5. A note rings until its string is plucked again or released, and no longer, even across a repeat or an ending.
6. A shift is marked awkward exactly when my hand hasn't the time for it, even across a repeat or an ending. No other fingering that plays each written note one way has fewer of those, as the tune is played.
7. A note or a string that I wrote with its sharp first, and with an octave, is never dropped without a word.
8. In an easy shift, every pressed note has stopped early enough for my hand to arrive in time, even across a repeat or an ending.
9. I hear exactly the notes that the signs call for, in order, and each has its one printed fingering every time.
10. I'm never told to press at or behind the capo, or past the neck's last fret.
11. I can start from any row, since every pressed note's position is the last one printed at or before it in its own row.
12. Saving a picture or a sound never destroys a file that holds anything else.
13. Every length that's accepted is a whole number, a fraction, or a decimal that ends in a digit, and lasts exactly that many beats.
14. A setting that I wrote in the middle of the melody never quietly changes the notes before it.

## Other rules
### Reading a tune
- Pitches run from C0 to B9, in equal temperament with A4 at 440 Hz. A neck has at most 119 frets, which is that whole range.
- A length is at most 10,000 beats, and has to be a whole number of 20,160ths of a beat. Others, such as 0.333, are refused and not rounded.
- Bars needn't be equally long.
- A tune with no notes is refused.
- A second ending has no closing sign, so the next section needs its own `|:`. A tune that ends at `:|2` or `:|:` is refused.
- A note's name and octave after any number of `#` is refused, even in a heading such as `##A1`. `#B#9` names no note, and is a comment.
- A setting can be given only once. One that has only bar lines or repeat signs after it, even a `:|`, counts as after the melody.
- A title with a tab, another control character or a mark of text direction is refused.
- A line ends at LF, CR LF, a lone CR, a vertical tab, U+0085, U+2028 or U+2029. Byte order marks are ignored.

### Fingering
- The reach is the same all along the neck, and the fingers spread evenly over it. Each can tuck back as far as the previous finger's fret. There are no barres, and the thumb presses nothing.
- Among fingerings with equally few awkward shifts, the program prefers open strings, low frets (counted from any capo), strong fingers and few other shifts, and avoids pressing a short string. In a run of notes that are each shorter than a twentieth of a second, and could be open or pressed, it may miss the very best by those preferences.
- In a tune with repeat signs, a note that an open string has is always played open, on the first such string. That never costs an awkward shift. The preferences choose all the other notes, as the tune is played.

### Ringing and sound
- There are no chords. Notes are plucked one at a time, and overlap only by ringing.
- Any string rings until it's plucked again or there's a rest. A pressed note also stops when its finger is needed for another note, when the hand sets off for another position, or when a note a semitone away is played, since a player would lift that finger.
- The hand sets off as late as it can: at the start of the last open string, rest or unplayable note from which it still arrives in time. If none is early enough, it sets off at the first of them, and if there are none, as the next note begins. This goes by the tune's own tempo, whatever `--speed` is.
- An unplayable note keeps its time, and the files are still written. Other strings ring on through it, except for pressed ones if the hand travels then.
- A string that only the capo holds is an open string, in how it rings and sounds.
- Strings that still ring after the last note get three more seconds of sound.
- The first note of each bar is plucked a little harder, each time it's played.
- The loudest moment of every WAV file has the same level.

### The text and the picture
- A short string's frets have the neck's numbers, counted from any capo. So the first fret of `G4@5` is 6, and with `capo: 2` it's 4, though the heading still says `G4@5`.
- In the picture, every position that's shown starts a bracket of its own, even if the hand doesn't move.

### Saving
- The sound and the picture go to files, and a pipe is refused with exit code 3. `--svg /dev/stdout` works, wherever the shell sends or appends it, but the text follows the picture.
- What a file holds is looked at once, before either output is made. One that can't be read is refused with exit code 3.
- If `--svg` and `--wav` name the same file, the command is refused. If that can only be seen once the file exists, as on a disk that ignores case, it gets the sound and the exit code is 3.
