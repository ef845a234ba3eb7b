// Which files --svg and --wav may replace.
import random
import server/scenarios { CommandResult, read_file, read_file_bytes, run_command, write_file }
import /src/main { short_tune, with_tool }
import /src/samples { open_g_banjo }

fn expect_refusal(result: CommandResult, option: Str) {
  expect result.exit_code == 2 and result.stdout == ""
  expect result.stderr.starts_with("pluck: {option} would overwrite ")
}

// Saves both outputs, with `option` naming a file that has these contents.
fn expect_saving_over(contents: [u8], option: Str, is_replaced: Bool) {
  (other_option, start) = if option == "--svg" { ("--wav", "<svg") } else { ("--svg", "RIFF") }
  write_file("old", contents)
  write_file("empty", "")
  command = "- {option} old {other_option} empty --speed 1000"
  result = run_command(command, input: open_g_banjo + "G3:1/64 r")
  if is_replaced {
    expect result.exit_code == 0
    expect read_file_bytes("old") is some(saved) and saved != contents and saved.starts_with(start)
  } else {
    expect_refusal(result, option)
    expect read_file_bytes("old") == contents and read_file("empty") == ""
  }
}

test "the tune is never overwritten" with scenarios {
  with_tool(() => {
    expect run_command("tune.txt --wav ./tune.txt")
      == CommandResult { exit_code: 2, stderr: "pluck: --wav would overwrite the tune\n" }
    expect run_command("tune.txt --svg tune.txt")
      == CommandResult { exit_code: 2, stderr: "pluck: --svg would overwrite the tune\n" }
    expect read_file("tune.txt") == short_tune
  })
}

test "a tune that comes through a pipe is never overwritten" with scenarios {
  with_tool(() => {
    option = each("--svg", "--wav")
    expect_refusal(run_command("- {option} tune.txt", input: short_tune), option)
    expect read_file("tune.txt") == short_tune
  })
}

// It may be one of several files that she joins or edits on their way to the pipe.
test "no output replaces another tune, or a part of one" with scenarios {
  with_tool(() => {
    option = each("--svg", "--wav")
    space = each("", "\u{FEFF}", "\u{2028}", "\u{FEFF}\r\n\t ")
    parts: List<Text> = [
      short_tune,
      open_g_banjo,
      "Reach : 4",
      "#Verse",
      "# Verse",
      "f♯4:1/2 G4",
      "R:2",
      "| G4",
      "|: G4",
      ":|2 G4",
      "G4",
    ]
    for part in parts { expect_saving_over(space + part, option, is_replaced: false) }
  })
}

test "no output replaces a tune with a bare title or a typing mistake, or in UTF-16"
    with scenarios {
  with_tool(() => {
    contents = each(
      concat(["Cripple Creek\n", open_g_banjo, "G4 G4 D4 B3 |\n"]),
      concat(["RIFF IN G\n", open_g_banjo, "G3 Bb3 B3 D4 |\n"]),
      concat(["titel: x\n", open_g_banjo, "G3\n"]),
      concat([[0xFF, 0xFE], short_tune.bytes.flat_map(byte => [byte, 0])]),
    )
    expect_saving_over(contents, each("--svg", "--wav"), is_replaced: false)
  })
}

test "no output replaces a blank line, a word or another program's picture" with scenarios {
  with_tool(() => {
    contents = each("\n", "old", "<?xml version='1.0'?>")
    expect_saving_over(contents, each("--svg", "--wav"), is_replaced: false)
  })
}

test "an empty file is replaced, and so is an earlier picture or sound" with scenarios {
  with_tool(() => {
    write_file("out", "")
    for (option, start) in [("svg", "<svg"), ("wav", "RIFF"), ("wav", "RIFF"), ("svg", "<svg")] {
      result = run_command("- --{option} out --speed 1000", input: open_g_banjo + "G3 r")
      expect result.exit_code == 0
      expect read_file_bytes("out") is some(saved) and saved.starts_with(start)
    }
  })
}

test "a file is replaced just if it's empty, or has the whole start of a picture or a sound" (
  seed: u32,
) with scenarios {
  with_tool(() => {
    option = each("--svg", "--wav")
    pattern = each("<svg", "RIFF????WAVE")  // A ? stands for any byte.
    var rng = random.new(seed)
    start = pattern.bytes.map(byte => if byte == '?' { u8(rng.below(256)) } else { byte })
    rest = List.filled_by(rng.below(20), _ => u8(rng.below(256)))
    expect_saving_over([], option, is_replaced: true)
    expect_saving_over(start, option, is_replaced: true)
    expect_saving_over(start + rest, option, is_replaced: true)
    expect_saving_over(concat(["\n", start, rest]), option, is_replaced: false)
    expect_saving_over(List.filled_by(40, _ => u8(rng.below(256))), option, is_replaced: false)
    for size in 1..start.size {
      expect_saving_over(start[..size], option, is_replaced: false)
    }

    for at in 0..start.size {
      var changed = start + rest
      changed[at] ^= u8(1 << rng.below(8))
      expect_saving_over(changed, option, is_replaced: pattern[at] == '?')
    }
  })
}
