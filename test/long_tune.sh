#!/bin/sh
# Fingers and draws 20,000 notes, and plays them in about ten minutes of sound.
set -eu

{
  printf 'strings: G4@5 D3 G3 B3 D4\nfrets: 22\nreach: 4\ntempo: 1000\n'
  yes 'G3:1/2 A3 B3 C5 D4 | E4 F#4 G4 C6 D3 |' | head -n 2000
} > long.txt

"$PROGRAM" long.txt --svg long.svg --wav long.wav --speed 100 > tab
grep -q '^20,000 notes' tab
test "$(grep -c 'class="fret on' long.svg)" -eq 20000

# Ten minutes and three seconds of 16-bit samples, after the header.
test "$(wc -c < long.wav)" -eq $((44 + 603 * 44100 * 2))

# Any G4 here may be open or pressed, so the hand may have been free for any number of notes. The
# search mustn't keep a route for each, which would take minutes and many gigabytes.
{
  printf 'strings: G4@5 D3 G3 B3 D4\nfrets: 22\nreach: 4\ntempo: 1000\nE3:1/64\n'
  yes 'D4 G4 |' | head -n 10000
  echo C6
} > trill.txt

timeout 60 "$PROGRAM" trill.txt > tab
grep -q '^20,002 notes, .*, 0 awkward' tab

# Over 2,000 written notes in sections of 64. These notes are on every string, so each has many ways.
bar='A4:1/2 B4 C5 B4 C5 A4 C5 B4'
{
  printf 'strings: G4@5 D3 G3 B3 D4\nfrets: 22\nreach: 6\n'
  yes "|: $bar | $bar | $bar | $bar | $bar | $bar |1 $bar :|2 $bar" | head -n 32
} > repeats.txt

timeout 10 "$PROGRAM" repeats.txt --svg repeats.svg > tab
grep -q '^3,584 notes, .*, 0 awkward' tab
test "$(grep -c 'class="fret on' repeats.svg)" -eq 2048

# A capo at fret 2 is in the way of the D3 in every other bar, and of nothing else.
echo 'capo: 2' >> long.txt
code=0
"$PROGRAM" long.txt --svg long.svg > tab 2> err || code=$?
test "$code" -eq 1
test "$(grep -c '^pluck: D3 .* the capo is in its way$' err)" -eq 2000
test "$(grep -c 'class="fret on' long.svg)" -eq 18000
