// Saving the sound and the picture. overwriting.tests has which files they may replace.
import server/scenarios { CommandResult, read_file, read_file_bytes, run_command, write_file }
import /src/main { with_tool }
import /src/samples { open_g_banjo }

test "the sound is saved at practice speed" with scenarios {
  with_tool(() => {
    tune = open_g_banjo + "tempo: 600\nG3:7/8 r"
    expect run_command("- --wav slow.wav", input: tune).exit_code == 0
    expect read_file_bytes("slow.wav")?.size == 44 + 2 * 11_025
    expect run_command("- --wav fast.wav --speed 175", input: tune).exit_code == 0
    expect read_file_bytes("fast.wav")?.size == 44 + 2 * 4410
    expect run_command("- --wav fast.wav --speed 0", input: tune).exit_code == 2
  })
}

test "a sound that's too long for a WAV file is refused" with scenarios {
  with_tool(() => {
    // At the usual 70%, 547 is the fewest whole beats that are too many.
    tune = each(
      open_g_banjo + "tempo: 1\nG3:600",
      "strings: G3\nfrets: 12\nreach: 1\ntempo: 1\nG3:547 |\n",
    )
    expect run_command("- --wav a.wav", input: tune) == CommandResult {
      exit_code: 2,
      stderr: "pluck: the sound would last over 13 hours, which is too long for a WAV file\n",
    }

    expect read_file_bytes("a.wav") is none
  })
}

test "the picture is saved, even with an unplayable note, but not over the sound" with scenarios {
  with_tool(() => {
    expect run_command("tune.txt --svg a.svg").exit_code == 1
    expect read_file("a.svg") is some(svg) and svg.contains("? C3 in bar 2")
    expect run_command("- --svg b --wav ./b --speed 1000", input: open_g_banjo + "G3 r")
      == CommandResult { exit_code: 2, stderr: "pluck: --svg would overwrite the sound\n" }
  })
}

test "naming one file for both outputs changes nothing" with scenarios {
  with_tool(() => {
    write_file("old.svg", "<svg/>")
    name = each("old.svg", "new.svg")
    expect run_command("- --svg {name} --wav ./{name} --speed 1000", input: open_g_banjo + "G3 r")
      == CommandResult { exit_code: 2, stderr: "pluck: --svg would overwrite the sound\n" }
    expect read_file_bytes("old.svg")?.size == 6 and read_file_bytes("new.svg") is none
  })
}

test "one file for both outputs is refused, even with no extension" with scenarios {
  with_tool(() => {
    expect run_command("- --svg out --wav ./out", input: "strings: G3\nfrets: 12\nreach: 1\nG3 |\n")
      == CommandResult { exit_code: 2, stderr: "pluck: --svg would overwrite the sound\n" }
  })
}

test "a file that can't be saved exits with 3" with scenarios {
  with_tool(() => {
    result = run_command("tune.txt --wav missing/a.wav --speed 1000")
    expect result.exit_code == 3 and result.stderr.contains("no such file or folder")
  })
}
