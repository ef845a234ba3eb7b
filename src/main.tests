// Runs the real main on a simulated machine. The tests that do so are in end_to_end/, by subject.
import server/scenarios { run_command }
import ./samples { open_g_banjo }

// The machine starts with this in tune.txt. Its C3 can't be played.
pub const short_tune = "title: Test\n" + open_g_banjo + "E3:1/2 D5 G3 r | C3:2 G4:1 A3 |\n"

pub fn with_tool(scene: fn()) {
  scenarios.run(main, autostart: false, files: [("tune.txt", short_tune)], scene)
}

// Checks the exit code and the page, apart from its key.
pub fn expect_page(command: Str, tune: Str, exit_code: u8, page: Str) {
  key = """


    finger: 1 is the index finger, 4 the little one.
    hand: the fret under the index finger. A ! marks an awkward shift.
    """
  result = run_command(command, input: tune)
  expect result.exit_code == exit_code and result.stdout.replace(key, "") == page + "\n"
}
