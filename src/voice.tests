import ./listening { level_at }

fn plucked(pitch: Pitch, semitones_up: Int = 0) -> Voice {
  Voice { string: 0, pitch, semitones_up, strength: 1.0, start: 0, end: 100_000, fade: 100 }
}

fn heard(voice: Voice, first: Int, count: Size) -> List<F64> {
  var block = List.filled(count, 0.0)
  voice.add_to(edit block, first)
  block
}

test "a note is in tune to within five cents" {
  (pitch, hertz) = each((40, 82.407), (69, 440.0), (84, 1046.502), (108, 4186.009))
  samples = heard(plucked(pitch), 4000, 12_000)
  level = level_at(samples, hertz)
  expect level > 0.01
  expect level > level_at(samples, hertz * 1.0058) and level > level_at(samples, hertz / 1.0058)
  expect level > 100.0 * level_at(samples, hertz / 2.0)
}

test "every pitch sounds as itself, and not a semitone or an octave away" {
  pitch = each(12..=131)
  hertz = frequency(pitch)

  // Sixty cycles are enough to tell a note from its neighbors.
  count = (60.0 * 44_100.0 / hertz).to_int_clamped(1, 200_000)
  samples = heard(Voice { ..plucked(pitch), end: 300_000 }, 2000, count)
  level = level_at(samples, hertz)
  for ratio in [0.5, 1.0 / 1.059, 1.059] { expect level > 10.0 * level_at(samples, hertz * ratio) }
}

test "a voice makes no sound before its start or from its end on, and doesn't click" {
  samples = heard(Voice { ..plucked(60), start: 100, end: 900 }, 0, 1000)
  expect samples[..=100].all(sample => sample == 0.0)
  expect samples[900..].all(sample => sample == 0.0)
  expect samples[899].abs() < 0.001
  expect samples.any(sample => sample.abs() > 0.5)
}

test "the sound doesn't depend on where the blocks are cut" {
  whole = heard(plucked(55), 0, 3000)
  for at, sample in heard(plucked(55), 1234, 1766) {
    expect sample.is_near(whole[1234 + at], 0.0001)
  }
}

fn share_left_after_a_second(voice: Voice) -> F64 {
  level_at(heard(voice, 48_100, 4000), 440.0) / level_at(heard(voice, 4000, 4000), 440.0)
}

test "an open string rings longer than the same pitch pressed" {
  expect share_left_after_a_second(plucked(69)) > 1.5 * share_left_after_a_second(plucked(69, 7))
}

test "every pitch makes a sound of a sensible size" (pitch: Pitch, semitones_up: u8) {
  peak = heard(plucked(pitch, semitones_up), 0, 1000).map(sample => sample.abs()).max() else 0.0
  expect 0.1 < peak < 5.0
}
