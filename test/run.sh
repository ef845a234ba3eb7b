#!/bin/sh
# Tests the output and exit codes of the built program, $PROGRAM. It runs in an empty folder.
set -eu
tunes=$(dirname "$0")/../tunes

# Runs a command, saves what it prints in the files out and err, and checks its exit code.
expect_exit() {
  expected_code=$1
  shift
  code=0
  "$@" > out 2> err || code=$?
  if [ "$code" != "$expected_code" ]; then
    echo "$*: expected exit code $expected_code, but got $code: $(cat err)"
    exit 1
  fi
}

expect_text() {
  grep -qF -- "$2" "$1" || { echo "expected '$2' in $1, but got: $(cat "$1")"; exit 1; }
}

for tune in "$tunes"/*.txt; do
  expect_exit 0 "$PROGRAM" "$tune"
  expect_text out 'bar 1'
done

printf 'strings: G3\nfrets: 12\nreach: 4\nF#3 G3\n' > low.txt
expect_exit 1 "$PROGRAM" low.txt
expect_text err "F#3 in bar 1 (line 4) can't be played"

# It's named even if the reader leaves long before the end of the tablature.
{ cat low.txt; yes G3 | head -n 20000; } | "$PROGRAM" - 2> err | head -n 1 > out
expect_text err "F#3 in bar 1 (line 4) can't be played"

# The tune is never overwritten, even when it comes by way of standard input or a link.
cp low.txt kept.txt
ln -s low.txt link.txt
for option in --svg --wav; do
  expect_exit 2 "$PROGRAM" - "$option" low.txt < low.txt
  expect_text err "$option would overwrite the tune"
  expect_exit 2 "$PROGRAM" - "$option" low.txt <> low.txt
  cat low.txt | expect_exit 2 "$PROGRAM" - "$option" low.txt
  expect_exit 2 "$PROGRAM" link.txt "$option" low.txt
  expect_exit 2 "$PROGRAM" low.txt "$option" link.txt
  cmp low.txt kept.txt

  # A new file is written, and then replaced.
  expect_exit 1 "$PROGRAM" - "$option" "other$option" < low.txt
  expect_exit 1 "$PROGRAM" - "$option" "other$option" < low.txt
  test -s "other$option"
done

# Nor is any other text overwritten, by way of a link or a descriptor.
echo 'Cripple Creek' > notes.txt
ln -s notes.txt notes.svg
expect_exit 2 "$PROGRAM" low.txt --svg notes.svg
expect_exit 2 "$PROGRAM" low.txt --svg /dev/fd/3 3<> notes.txt
test "$(cat notes.txt)" = 'Cripple Creek'

# Devices take the output, and a printed picture follows what's there already.
expect_exit 1 "$PROGRAM" low.txt --wav /dev/null
for stream in stdout stderr fd/1 fd/2; do
  expect_exit 1 sh -c 'exec 2>&1; echo "<html>"; "$PROGRAM" low.txt --svg "$0"' "/dev/$stream"
  expect_text out '<html>'
  expect_text out '<svg'
done

# The picture doesn't replace the sound, even by a link that leads nowhere until the sound is saved.
ln -s new.wav new.svg
expect_exit 3 "$PROGRAM" low.txt --wav new.wav --svg new.svg
expect_text err '--svg would overwrite the sound'
test "$(head -c 4 new.wav)" = RIFF

expect_exit 2 "$PROGRAM" missing
expect_text err 'no such file or folder'

expect_exit 0 "$PROGRAM" --help
expect_text out usage
