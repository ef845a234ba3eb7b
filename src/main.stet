// pluck TUNE [--svg FILE] [--wav FILE] [--speed PERCENT]
//
// Only this module reads and writes. The others take values and return them.
import cli
import io
import system
import ./performance { Performance, Speed }
import ./score { Score }
import ./tab_svg
import ./tab_text
import ./tune { Mistake }
import ./wav

// Chooses strings, frets and fingers for a melody, and prints the tablature.
data Options {
  tune: cli.FileOrDash,  // the tune's file, or - for standard input
  svg: cli.File?,        // save the tablature here as a picture
  wav: cli.File?,        // save the sound here
  speed: Speed = 70,     // play at this percentage of the tune's tempo
}

Options is cli.Cli {
  tune as "TUNE", svg as "--svg FILE", wav as "--wav FILE", speed as "--speed PERCENT"
}

table Outcome     | exit_code: u8 {
  all_played      | 0
  some_unplayable | 1
  bad_input       | 2
  output_lost     | 3
}

type Failure { outcome: Outcome, message: Text }

fn bad_input(message: Str) -> Failure { Failure { outcome: :bad_input, message } }

fn read_score(options: Options) -> Score {
  bytes = io.reader_or_stdin(options.tune.path()).read_all() catch e { fail bad_input("{e}") }
  text = bytes.utf8() else fail bad_input("the tune isn't UTF-8 text")
  Score(tune.parse(text)) catch Mistake(mistake) { fail bad_input(mistake.message()) }
}

fn refuse_same_file(output: Path?, other: Path?, message: Str) {
  if output is some(first) and other is some(second) and io.is_same_file(first, second) {
    fail bad_input(message)
  }
}

fn write_outputs(options: Options, score: Score) {
  refuse_same_file(options.wav?.path(), options.tune.path(), "--wav would overwrite the tune")
  refuse_same_file(options.svg?.path(), options.tune.path(), "--svg would overwrite the tune")
  if options.wav is some(file) {
    performance = Performance(score, options.speed) catch _ {
      fail bad_input("the sound would last over 13 hours, which is too long for a WAV file")
    }

    io.save_with(file.path(), add => wav.write(performance, add))
  }

  // This comes after the sound is saved, since only files that exist can be compared.
  refuse_same_file(options.svg?.path(), options.wav?.path(), "--svg would overwrite the sound")
  if options.svg is some(file) { io.save(file.path(), tab_svg.render(score)) }

  io.with_stdout(add => add(tab_text.render(score)))
}

fn run(options: Options) -> Outcome {
  score = read_score(options)
  write_outputs(options, score) catch io.Error(e) {
    fail Failure { outcome: :output_lost, message: "{e}" }
  }

  complaints = score.complaints()
  for complaint in complaints { say(complaint) }
  if complaints.is_empty() { :all_played } else { :some_unplayable }
}

fn say(message: Str) { Log.line("pluck: {system.unquoted_line(message)}") }

fn main() -> u8 {
  options = cli.read<Options>("pluck") catch e { return cli.report(e) }
  outcome = run(options) catch failure {
    say(failure.message)
    failure.outcome
  }

  outcome.exit_code
}
