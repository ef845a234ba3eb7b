# Notes

## Open questions about the spec
- **Is `##F4` a comment?** Here it is, since what follows its first `#` isn't a note's name. So are `#F`, which has no octave, and `#B#9`, which is past the highest pitch. Someone who meant those as notes loses the rest of that line with no message, in spite of rule 7. The alternative is to refuse a name after any number of `#`, and so a heading such as `##A1` too.

## Rules that must always hold
1. Every string and fret that I'm told to play gives exactly the pitch that I wrote.
2. A note that my instrument can't play is named, and never moved to another octave. A note that it can play is never left out.
3. I'm never asked to stretch further than my reach, counting the fingers that still hold earlier notes, or to cross my fingers.
4. A string sounds only one note at a time.
5. A note rings until its string is plucked again or released, and no longer.
6. A shift is marked awkward exactly when my hand hasn't the time for it, and no other fingering has fewer of those.
7. A note or a string that I wrote with its sharp first is never dropped without a word.
8. In an easy shift, every pressed note has stopped early enough for my hand to arrive in time.

## Other rules
- There are no chords. Notes are plucked one at a time, and overlap only by ringing.
- Reach is a count of frets, from the index finger's to the little finger's, both included. It's the same all along the neck.
- A rest damps every string, open ones too.
- An unplayable note keeps its time, and the files are still written.
- An open string rings until it's plucked again or there's a rest. A pressed note also stops when its finger is needed for another note, when the hand sets off for another position, or when a note a semitone away is played, since a player would lift that finger.
- The hand sets off as late as it can: at the start of the last open string, rest or unplayable note from which it still arrives in time. If none is early enough, it sets off at the first of them, and if there are none, as the next note begins. This goes by the tune's own tempo, whatever `--speed` is.
- Other strings ring on through an unplayable note, except for pressed ones if the hand travels then.
- Strings that still ring after the last note get three more seconds of sound.
- The first note of each bar is plucked a little harder. Bars needn't be equally long.
- The loudest moment of every WAV file has the same level.
- Among fingerings with equally few awkward shifts, it prefers open strings, low frets, strong fingers and few other shifts, and avoids pressing a short string. In a run of notes that are each shorter than a twentieth of a second, and could be open or pressed, it may miss the very best by those preferences.
- The fingers spread evenly over the reach. Each can tuck back as far as the previous finger's fret. There are no barres, and the thumb presses nothing.
- Each row of tablature gives the hand's position again, so that she can start from any row.
- Frets are numbered in order along the neck. So the first fret of a string that starts at fret 5 is 6, and a dulcimer's "6+" fret would be 7.
- Pitches run from C0 to B9, in equal temperament with A4 at 440 Hz. A neck has at most 119 frets, which is that whole range.
- A length is at most 10,000 beats, and has to be a whole number of 20,160ths of a beat. Others, such as 0.333, are refused and not rounded.
- A setting applies to the whole tune wherever it's written, and can be given only once.
- A line ends at LF, CR LF, a lone CR, a vertical tab, U+0085, U+2028 or U+2029. Byte order marks are ignored.
- A title with a tab, another control character or a mark of text direction is refused.
- A tune with no notes is refused. So is a WAV file for a tune of over 13 hours, which is about all that the format holds.
- The sound and the picture go to files, and a pipe is refused with exit code 3. `--svg /dev/stdout` works, but the text follows the picture.
- `--svg` and `--wav` never replace a tune or a part of one, which is any file that begins with a comment, a setting, a note, a rest or a bar line. Where the shell sends standard output isn't checked.
- If `--svg` and `--wav` name the same file, the command is refused. If that can only be seen once the file exists, as on a disk that ignores case, it gets the sound and the exit code is 3.
