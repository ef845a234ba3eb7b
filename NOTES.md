# Notes

## Open questions about the spec
- **What does a rest do to ringing strings?** The spec says that strings ring until they're "reused or released". A rest is taken as a release of every string, open ones too, so it's silent. To let strings ring through a pause, write a longer note.
- **Does an unplayable note stop the run?** Here it doesn't. The note is named, keeps its time and is left silent, the files are still written, and the exit code is 1.
- **In what unit is reach?** It's a count of frets, from the index finger's to the little finger's, both included. It's the same all along the neck, though real frets get closer together.
- **Are there chords?** The spec says "melody", so notes are plucked one at a time. They overlap only by ringing.

## Rules that must always hold
1. Every string and fret that I'm told to play gives exactly the pitch that I wrote.
2. A note that my instrument can't play is named, and never moved to another octave. A note that it can play is never left out.
3. I'm never asked to stretch further than my reach, counting the fingers that still hold earlier notes.
4. A string sounds only one note at a time.
5. A note rings until its string is plucked again or released, and no longer.
6. No other fingering of my tune has fewer awkward shifts.
