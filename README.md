# pluck

pluck shows you how to play a melody on a banjo, a guitar, a dulcimer or any other fretted instrument, in any tuning. You give it the notes, the open strings and how far your hand stretches. It chooses a string, a fret and a finger for each note, with as few awkward shifts of the hand as it can, and prints them as tablature. It can also draw the tablature as an SVG picture, and play the tune into a WAV file at practice speed, with the ringing and damping that the fingering would cause.

## A first tune
The file tunes/scale.txt has a scale for a five-string banjo:

    title: Up the Neck
    strings: G4@5 D3 G3 C4 D4   # string 1 comes last, and G4@5 starts at fret 5
    frets: 22
    reach: 4                    # frets from index finger to little finger
    tempo: 120

    G3:1/2 A3 B3 C4 D4 E4 F#4 G4 | A4:1 B4 D5 r |

To build the program and finger that tune, run these commands in the project's folder:

    stet build
    tmp/main tunes/scale.txt --svg scale.svg --wav scale.wav --speed 60

The second one saves the picture in scale.svg and the sound in scale.wav, and prints this:

    Up the Neck
    Tuned G4@5 D3 G3 C4 D4, for a reach of 4 frets, at 120 beats a minute.
    11 notes, 1 shift of the hand, 0 awkward.

    bar 1
    note     G3  A3  B3  C4  D4  E4  F#4 G4    A4    B4    D5    rest
    beats    1/2 1/2 1/2 1/2 1/2 1/2 1/2 1/2   1     1     1     1
    1 D4   |-----------------0---------------|-------------12----------|
    2 C4   |-------------0-------4---6-------|-9-----11----------------|
    3 G3   |-0-------4-----------------------|-------------------------|
    4 D3   |-----7---------------------------|-------------------------|
    5 G4   |-----------------------------0---|-------------------------|
    finger       4   1           1   3         1     3     4
    hand         4                             9

    finger: 1 is the index finger, 4 the little one.
    hand: the fret under the index finger. A ! marks an awkward shift.

## Reading the tablature
Each dashed line is a string, and a number on it is the fret to press. A 0 means that you pluck the string open. The `finger` line says which finger presses the fret, and the `hand` line gives the hand's *position*, which is the fret under your index finger. The picture shows the same things, and adds a band that shows how long each note rings.

A *shift* takes the hand from one pressed note's position to the next pressed note's, and is shown under that next note. The hand needs a twentieth of a second for each fret, and travels during the open strings, rests and unplayable notes in between. If those are too short, at the tune's own tempo, the shift is *awkward*. So `--speed` changes no fingering and no mark.

A note that the instrument doesn't have is named on standard error, marked `?` in the tablature and left silent.

## Writing a tune
A tune is a text file that has some settings, one to a line, and a melody. To read it from standard input, give `-` as the file's name.

### Settings
Every tune needs the first three of these settings, and the others are optional.

| Setting | Meaning |
|-|-|
| `strings:` | This lists the open strings, with string 1 last, as in `E2 A2 D3 G3 B3 E4` for a guitar. `G4@5` is a short string that starts at fret 5. |
| `frets:` | This is how many frets the neck has. |
| `reach:` | This is how many frets your hand covers without moving. With 4, an index finger on fret 2 lets the little finger reach fret 5. |
| `tempo:` | This is how many beats there are in a minute. It's 100 if you leave it out. |
| `capo:` | This is the fret that a capo is at, from 0, which is none, to one less than `frets:`. |
| `title:` | The title is the whole rest of its line, so a `#` there doesn't start a comment. |
| `steps:` | This gives the semitones from each fret to the next, if they aren't all 1. A dulcimer's are `2 2 1 2 2 1 2`, which repeat along the neck. Every fret is counted, so a 6+ is fret 7, and the next is 8. The heading says so if any step isn't 1. |

A setting applies to the whole tune, so write it before or after the melody. One with a note or a rest both before and after it is refused.

### Notes
The other lines are the melody, with spaces between its words. A note is a letter and an octave, so `C4` is middle C. A sharp or a flat goes between them, as in `F#4` and `Bb3`. Write `r` for a rest, and `|` for a bar line.

### Lengths
A length in beats goes after a colon, as in `G4:2`, `G4:1/3` or `r:1.5`, and holds until the next one. Until you give one, each note lasts a beat. A length that ends in a dot is refused, so write a dotted `G4:2` as `G4:3`.

### Comments
A word that begins with `#` starts a comment, which runs to the end of its line. But if a note with an octave directly follows one or more of them, as in `#F4` or `##F4`, the tune is refused. Write `F#4` for the note, or `# F4` for a comment.

### A capo
With `capo: 2`, the other settings still describe the instrument without it, and the melody is still written as it sounds. The strings keep their names, and the heading says "capo 2". Frets and positions are counted from the capo, so `frets: 22` leaves frets 1 to 20. If a note could be played only without it, the reason given is "the capo is in its way".

Each string takes the pitch that it has at the capo's fret, which is usually a semitone higher for each fret. On a dulcimer it goes by `steps:`. A short string that starts at or above the capo's fret isn't raised, so a banjo's `G4@5` is still G4. No spike is assumed, and the heading has a line for each such string, as in "The capo doesn't raise string 5, which still sounds G4." If you hook that string under a spike at fret 7, write `A4@7`.

### Repeats and endings
In this table, A, B and C each stand for some notes and rests.

| Written | Played |
|-|-|
| `\|: A :\|` | A A |
| `\|: A \|1 B :\|2 C` | A B A C |
| `\|: A :\|: B :\|` | A A B B |

Each sign is a word of its own, and is also a bar line. If the first sign isn't `|:`, one is understood at the tune's start. Sections don't nest, and A, B and C each need a note or a rest. Any other use of the signs is refused. Lengths carry over, and bars are numbered, in written order. tunes/soldiers-joy.txt has two repeated parts with endings.

Each written note is shown once, and has one fingering. The shifts, the ringing, the sound and the summary's counts follow the tune as it's played. A pressed note shows its position if the hand shifts to it either time, and has a `!` if either shift is awkward. The first pressed note from a second ending's start onward always shows its position, though that needn't be a shift. So a pressed note's position is always the last one printed at or before it in its row. In the picture, a band shows how its note rings the first time, as far as the end of a section.

## Saving the picture and the sound
`--svg FILE` saves the picture, and `--wav FILE` saves the sound. `--speed` sets the sound's speed as a percentage of the tune's tempo, and is 70 if you leave it out. A sound is refused if the tune would last over 13 hours, which is about all that a WAV file holds.

Either option replaces a file only if it's empty, or begins as the program's own pictures and sounds do: with `<svg`, or with `RIFF`, any four bytes and `WAVE`. For any other file, even a picture that begins `<?xml`, the command is refused and nothing is saved.

## Exit codes
The exit code is 0 if every note can be played, and 1 if some can't. It's 2 for a mistake in the tune or the command, and 3 if the output couldn't be written. A pipe that closes early, as with `| head`, gives 141.

## Limits
- `#F`, with no octave, starts a comment, so the rest of its line is dropped without a warning. A sharp written first is refused only on a note with an octave, as in `#F4`.
- Where the shell sends standard output isn't checked. `> tune.txt` destroys that tune, and `>> tune.txt` adds the tablature to it.
- Avoiding awkward shifts can put a tune high on the neck. Most of the pressed notes in tunes/soldiers-joy.txt are at frets 14 to 17.

## How sure it is
`stet prove --thorough` checks the proofs, and `stet test --thorough --scripts` runs the tests.

### What is proved
Once the tune has been read, these rules are proved for any instrument, capo, reach, tempo and melody. Most of the claims are in src/score.stet.
- The notes are played in just the order that the sections call for, and a written note has the same string, fret, finger and position each time. What follows about reach, ringing, shifts and sound is proved of the tune as played, so it holds across every repeat and ending.
- Each chosen string and fret exists, and gives exactly the written pitch. Each fret is as far above the one before it as `steps:` says.
- Nothing is pressed at or behind the capo, or past the neck's last fret. A capo only renumbers the frets: with `capo: 2`, fret 3 gives the pitch that fret 5 gives without it (src/instrument.stet).
- A note is left unplayed only if no open string, and no fret above the capo, has its pitch. Each such note gets one message, however often it's played, in order, which begins with its name, bar and line. No other note gets one.
- Each pressed note is within the reach of the hand's position. Pressed notes that ring together are held from one position, by different fingers that don't cross, and span no more than the reach.
- Two notes that ring together are never on the same string.
- A note rings until the first later note or rest that stops it by the rules in NOTES.md, and no longer. So nothing rings into a rest, an open string is never cut off by another string, and a fret is held right up to a pressed note in another position only if that shift is awkward. In an easy shift, every pressed note has stopped early enough for the hand to arrive in time.
- No other choice of strings, frets, fingers and positions within the reach, one for each written note, has fewer awkward shifts as played (src/proofs/fewest_shifts.stet, and with repeats, open_strings.stet and elimination.stet). A shift is called awkward exactly when the hand hasn't the time for it, and the summary gives the true number of those.
- Enough positions are picked for showing: each pressed note's is the last one picked at or before it in its row. The first pressed note from a second ending on is always picked (src/layout.stet).
- The sound is planned as one voice for each played note, with its written pitch and its string. A voice starts at the sample nearest to its note's time, and if a later note or rest stops it, ends at the sample nearest to that one's. Any other ends three seconds after the tune, and the planned sound is long enough for them all. Two voices on one string never overlap (src/performance.stet).
- There are as many messages as unplayable notes, and they come before any output is written. A run that exits with 2 has saved nothing. A file is saved only after it has passed the check on what may be replaced (src/main.stet).

One part of reading the tune is proved too. A length is accepted only if it's a whole number, a fraction, or a decimal that ends in a digit, and is read as exactly that many beats (src/melody.stet).

The proofs stop there, before anything is printed, drawn or turned into samples. They cover the runs that give an answer, so they don't show that a good tune is accepted, or that the program never crashes.

### What is only tested
- The rest of reading the tune is only tested. That covers its settings, bars, lines and comments, every spelling of every note, finding a length in its word and giving it to the right notes, and the sections that the signs mark. It also covers refusing a bad capo, a setting in the middle of the melody, a wrong use of the signs, and a sharp written first on a note with an octave.
- Tests check that the text and the picture show the chosen fingering, which includes finding where the rows and the second endings start, and showing the positions that were picked. On random instruments, capos, reaches, tempos and melodies, they read back each note's name, length, bar, string, fret, finger, hand position and `!`, the repeat signs and endings, the heading's lines about the capo and the frets, and the picture's bands of ringing. They check these against the fingering, and against a separate model of the instrument. On short melodies, they also compare the printed count and `!` marks with a brute-force search.
- Tests check the reason that a message gives, and that each message reaches the page and standard error.
- The choice among fingerings with equally few awkward shifts is tested on a few examples, and against a brute-force search on short melodies.
- The samples are only tested. That covers whether each voice is in tune and silent outside its time, how it's damped, the mix and the WAV file, and that only a sound of over 13 hours is refused.
- Tests check that the picture's heading fits the page, by an estimate of its letters' widths.
- Tests check which exit code a run gets, and which files the check on `--svg` and `--wav` lets them replace.

### What is checked as it runs
The program checks any index or sum that the compiler can't show to be safe. It also checks that the search for a tune with repeats never finds a note tied to more than two earlier ones, and that no sample is clipped. If one of those checks failed, it would stop with exit code 101.
