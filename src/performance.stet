// A score laid out in time, and mixed into samples.
import ./hand { Grip }
import ./melody { ticks_per_beat }
import ./score { Score }
import ./tune { Tune }
import ./voice { Voice, sample_rate }

pub type Speed = Int where 1 <= it <= 1000  // A percentage of the tune's tempo.

// A WAV file's sizes have 32 bits, which is enough for this and the tail.
const longest_tune_samples = 13 * 3600 * sample_rate

pub type SampleCount = Int where 0 <= it <= longest_tune_samples + tail_samples
pub type TooLong {}

// The voices are in the order that they start.
pub data Performance { voices: List<Voice>, sample_count: SampleCount }

// Strings that still ring after the last note get this long to die away.
const tail_samples = 3 * sample_rate

// The pick stops a string almost at once, and a finger that lets go stops it more gently.
const repluck_fade = sample_rate / 200
const release_fade = sample_rate / 20
const tail_fade = sample_rate

const block_size = 8192

// Whether `sample` is the nearest one to the moment when the first `count` events have ended.
pub spec fn is_on_time(sample: Int, tune: Tune, speed: Int, count: Int) -> Bool {
  if not 0 <= count <= tune.events.size { return false }
  ticks = tune.events[..count].sum(event => event.length)
  ticks_in_100_minutes = ticks_per_beat * tune.tempo * speed
  samples_in_100_minutes = 100 * 60 * sample_rate
  2 * (sample * ticks_in_100_minutes - ticks * samples_in_100_minutes).abs() <= ticks_in_100_minutes
}

// The steps before `end` that pluck a string.
pub spec fn plucks(score: Score, end: Int) -> [Int] {
  range_list(0, end).filter(at => score.played_steps.get(at) is some(:play(_)))
}

// Whether the voice has the written pitch of step `at`, on its string, for as long as it rings.
pub spec fn is_voice_of(voice: Voice, score: Score, speed: Int, at: Int) -> Bool {
  some(:play(grip)) = score.played_steps.get(at) else return false
  stop = score.ring_ends[at]
  after_tune = if stop == score.played_steps.size { 3 * sample_rate } else { 0 }
  score.played.events[at].note is some(note)
    and voice.pitch == note.pitch
    and voice.string == grip.string
    and is_on_time(voice.start, score.played, speed, at)
    and is_on_time(voice.end - after_tune, score.played, speed, stop)
}

pub fn Performance.new(score: Score, speed: Speed) -> Performance {
  // Each plucked note has one voice, and there are no others.
  claim if succeeds {
    played = plucks(score, score.played_steps.size)
    result.voices.size == played.size
      and every index, voice in result.voices { is_voice_of(voice, score, speed, played[index]) }
  }

  // The sound doesn't end before any of its voices.
  claim if succeeds {
    every voice in result.voices { voice.end <= result.sample_count }
  }

  // A string never sounds two notes in the same sample.
  claim if succeeds {
    every index, later in result.voices {
      every earlier in result.voices[..index] {
        earlier.start <= later.start
          and (earlier.string != later.string or earlier.end <= later.start)
      }
    }
  }

  times = start_samples(score.played, speed)
  last_beat_ends = times[score.played_steps.size]
  var voices = List<Voice>()
  for at, step in score.played_steps {
    invariant voices.size == plucks(score, at).size
    invariant every index, source in plucks(score, at) {
      0 <= source < at
        and is_voice_of(voices[index], score, speed, source)
        and voices[index].start == times[source]
        and (score.ring_ends[source] == score.played_steps.size
          or voices[index].end == times[score.ring_ends[source]])
    }

    :play(grip) = step else continue
    prove every index, earlier in voices {
      earlier.start <= times[at] and (earlier.string != grip.string or earlier.end <= times[at])
    } by {
      spec source = plucks(score, at)[index]
      prove if earlier.string == grip.string { score.ring_ends[source] <= at }
    }

    stop = score.ring_ends[at]
    start = times[at]
    end = if stop == score.played_steps.size { last_beat_ends + tail_samples } else { times[stop] }

    event = score.played.events[at]
    note = event.note else panic("a played step has a note")
    starts_bar = score.written.events.get(score.order[at] - 1)?.bar != event.bar
    voices.push(Voice {
      string: grip.string,
      pitch: note.pitch,
      semitones_up: note.pitch - score.played.instrument.open_pitch(grip.string),
      strength: if starts_bar { 1.0 } else { 0.8 },
      start,
      end,
      fade: min(fade_samples(score, grip, stop), (end - start) / 3),
    })
  }

  Performance {
    voices,
    sample_count: max(last_beat_ends, voices.map(each => each.end).max() else 0),
  }
}

// The sample at which each event starts, and then the one at which the last ends. Each comes from
// the total so far, so rounding never adds up.
fn start_samples(tune: Tune, speed: Speed) -> List<Int> {
  claim if succeeds { result.size == tune.events.size + 1 }
  claim if succeeds {
    every count, sample in result { is_on_time(sample, tune, speed, count) }
  }

  claim if succeeds {
    every later in 0..result.size {
      every earlier in 0..=later { result[earlier] <= result[later] }
    }
  }

  var samples: List<Int> = [0], ticks = 0
  for index, event in tune.events {
    invariant samples.size == index + 1 and ticks == tune.events[..index].sum(each => each.length)

    ticks += event.length
    sample = ticks.mul_div(60 * 100 * sample_rate, ticks_per_beat * tune.tempo * speed, :half_even)
    if sample is some(at) and at <= longest_tune_samples {
      samples.push(at)
    } else {
      fail TooLong {}
    }
  }

  samples
}

fn fade_samples(score: Score, grip: Grip, stop: Size) -> Int {
  stopper = score.played_steps.get(stop) else return tail_fade
  if stopper is :play(next) and next.string == grip.string { repluck_fade } else { release_fade }
}

// Passes on the sound a block at a time, so that a long tune takes no more memory than a short one.
pub fn Performance.each_block<E>(self, handle: fn([F64]) fails E) {
  var sounding = List<Voice>(), next: Size = 0
  for first in 0..@sample_count by block_size {
    end = min(first + block_size, @sample_count)
    while next < @voices.size and @voices[next].start < end {
      sounding.push(@voices[next])
      next += 1
    }

    var block = List.filled(end - first, 0.0)
    for voice in sounding { voice.add_to(edit block, first) }
    sounding.retain(voice => voice.end > end)
    handle(block)
  }
}
