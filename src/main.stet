// pluck TUNE [--svg FILE] [--wav FILE] [--speed PERCENT]
//
// Only this module reads and writes. The others take values and return them.
import cli
import io
import system
import ./performance { Performance, Speed }
import ./score { Score, unplayable_notes }
import ./tab_svg
import ./tab_text
import ./tune { Mistake }
import ./wav

// Chooses strings, frets and fingers for a melody, and prints the tablature.
data Options {
  tune: cli.FileOrDash,  // the tune's file, or - for standard input
  svg: cli.File?,        // save the tablature here as a picture
  wav: cli.File?,        // save the sound here
  speed: Speed = 70,     // play at this percentage of the tune's tempo
}

Options is cli.Cli {
  tune as "TUNE", svg as "--svg FILE", wav as "--wav FILE", speed as "--speed PERCENT"
}

table Outcome     | exit_code: u8 {
  all_played      | 0
  some_unplayable | 1
  bad_input       | 2
  output_lost     | 3
}

type Failure { outcome: Outcome, message: Text }

fn bad_input(message: Str) -> Failure { Failure { outcome: :bad_input, message } }
fn output_lost(message: Str) -> Failure { Failure { outcome: :output_lost, message } }

fn read_score(options: Options) -> Score {
  bytes = io.reader_or_stdin(options.tune.path()).read_all() catch e { fail bad_input("{e}") }
  text = bytes.utf8() else fail bad_input("the tune isn't UTF-8 text")
  Score(tune.parse(text)) catch Mistake(mistake) { fail bad_input(mistake.message()) }
}

// A save to one of these is printed, so it replaces nothing, even if the shell sends it to a file.
const standard_streams: List<Text> = ["/dev/stdout", "/dev/stderr", "/dev/fd/1", "/dev/fd/2"]

// Only a picture or a sound can be made again. This reads just the start, since an earlier run's
// sound may take gigabytes.
fn is_safe_to_save(path: Path) -> Bool {
  stat = io.stat(path) else return true
  if stat.kind != :file or stat.size == 0 or standard_streams.has(path.display()) { return true }
  var reader = io.reader(path)
  size = reader.fill(12)
  start = reader.buffered()
  start.starts_with("<svg")
    or (size >= 12 and start.starts_with("RIFF") and start[8..].starts_with("WAVE"))
}

fn check_output(option: Str, output: cli.File?, input: cli.FileOrDash) {
  file = output else return
  if input.path() is some(path) and io.is_same_file(file.path(), path) {
    fail bad_input("{option} would overwrite the tune")
  }

  // It may still be the tune, since standard input can't always be traced to its files.
  if not is_safe_to_save(file.path()) {
    other = "a file that doesn't begin as pluck's pictures and sounds do"
    fail bad_input("{option} would overwrite the tune, or {other}")
  }
}

fn outputs_collide(options: Options) -> Bool {
  (some(picture), some(sound)) = (options.svg?.path(), options.wav?.path()) else return false

  // Unlike `is_same_file`, `is_within` can compare files that don't exist yet.
  io.is_same_file(picture, sound) or (io.is_within(picture, sound) and io.is_within(sound, picture))
}

fn check_outputs(options: Options) {
  check_output("--wav", options.wav, options.tune)
  check_output("--svg", options.svg, options.tune)
  if outputs_collide(options) { fail bad_input("--svg would overwrite the sound") }
}

fn write_outputs(options: Options, score: Score) {
  if options.wav is some(file) {
    performance = Performance(score, options.speed) catch _ {
      fail bad_input("the sound would last over 13 hours, which is too long for a WAV file")
    }

    io.save_with(file.path(), add => wav.write(performance, add))
  }

  if options.svg is some(file) {
    // By a link or on a disk that ignores case, two new names may only now lead to one file.
    if outputs_collide(options) { fail output_lost("--svg would overwrite the sound") }
    io.save(file.path(), tab_svg.render(score))
  }

  io.with_stdout(add => add(tab_text.render(score)))
}

fn run(options: Options) -> Outcome {
  // Each unplayable note has had its message before anything is made without it.
  claim before write_outputs(_, made) {
    say.calls.size == unplayable_notes(made.written.events, made.written.instrument).size
  }

  score = read_score(options)
  check_outputs(options) catch io.Error(e) { fail output_lost("{e}") }

  complaints = score.complaints()
  for complaint in complaints { say(complaint) }
  write_outputs(options, score) catch io.Error(e) { fail output_lost("{e}") }
  if complaints.is_empty() { :all_played } else { :some_unplayable }
}

fn say(message: Str) { Log.line("pluck: {system.unquoted_line(message)}") }

fn main() -> u8 {
  // A command that's refused as a mistake changes no file.
  claim if result == 2 { io.save never called and io.save_with never called }
  claim never uses files except [files.read, io.save, io.save_with]

  // Nothing is saved without a look at what it would replace.
  claim before io.save(path, _, _) { is_safe_to_save(path) returned true }
  claim before io.save_with(path, _, _) { is_safe_to_save(path) returned true }

  options = cli.read<Options>("pluck") catch e { return cli.report(e) }
  outcome = run(options) catch failure {
    say(failure.message)
    failure.outcome
  }

  outcome.exit_code
}
