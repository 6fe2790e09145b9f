// These tests, and those in end_to_end/, run the real main on a simulated machine. This file has
// the helpers that they share, and the tests of the command line. A town is chosen by a trial game,
// so a change to the rules or to the computer's play can change town 7.
import server/scenarios { CommandResult, read_file, run_command, write_file }

pub fn with_game(scene: fn()) { scenarios.run(main, autostart: false, scene) }

// What a run prints. It has to exit with 0, and say nothing on standard error.
pub fn output_of(options: Str, input: Str = "") -> Text {
  run = run_command(options, input: input)
  expect run.exit_code == 0 and run.stderr == ""
  run.stdout
}

// Expects the program to refuse the record in the file "game", and to print and save nothing.
pub fn expect_refused(options: Str, reason: Str) {
  expect run_command("--load game --save copy {options}")
    == CommandResult { exit_code: 1, stderr: "wedding: Can't load game: {reason}\n" }
  expect read_file("copy") is none
}

// A record's first six lines. Unless they're given, the places are the ones that town 7 is dealt.
pub fn opening(
  play: Str,
  level: Str = "normal",
  town: Int = 7,
  bridges: Str = `\/\/\/ /\\//\ -///|- /-|\/\`,
  guests: Str = "1,1 7,3 6,1 5,5",
  barges: Str = "E1 B1 C1 D1",
) -> Text {
  "town {town}\nplay {play}\nlevel {level}\nbridges {bridges}\nguests {guests}\nbarges {barges}\n"
}

// Town 7's barges as a person would list them, which isn't the order that they're dealt in.
pub const west_to_east = "B1 C1 D1 E1"

// The swings with which the computer plays itself to a draw in town 7, at the normal level.
pub fn drawn_game() -> Text {
  rows = [
    `C4 \, C2 -, E3 \, C1 -, C2 \, C3 |, C1 \, B1 -, C3 \, B2 -`,
    `B4 /, B3 |, B2 /, B4 -, B3 \, C4 -, C3 -, D2 |, D3 -, D1 -`,
    `D2 /, C3 \, F3 /, E3 |, C3 |, E4 |, E3 \, C3 \, E4 /, E2 -`,
    `C3 |, E1 -, C3 /, E3 |, E1 /, E4 -, E3 \, D2 -, D3 \, E3 |`,
  ]
  rows.join(", ").replace(", ", "\n") + "\n"
}

// What's printed after the title and the legend, without the maps.
pub fn story(printed: Str) -> List<Text> {
  printed.lines()[4..].filter(line => not is_part_of_map(line)).map(line => "{line}")
}

// Words are indented by two spaces or none, and a map's lines never are.
fn is_part_of_map(line: Str) -> Bool {
  line.is_empty() or (line.size - line.trim_start().size) is not 0 | 2
}

// The numbers of each standing that's printed under a map.
pub fn standings(printed: Str) -> List<Text> {
  printed.lines()
    .filter_map(line => line.strip_prefix("Swings still needed: "))
    .map(rest => "{rest}")
}

test "a wrong option is refused" with scenarios {
  with_game(() => {
    for options in [
      "--play vicar",
      "--level 3",
      "--town -1",
      "--town x",
      "--town 7 --load game",
      "--round 2",
      "--load game --round x",
    ] {
      expect run_command(options).exit_code == 2
    }
  })
}

test "a game that can't start prints nothing, and says why on standard error" with scenarios {
  with_game(() => {
    write_file("game.txt", opening("both", barges: west_to_east) + "C2 -\nC1 -\nC2 /\n")
    (options, exit_code, reason) = each(
      ("--load game.txt --round 3", 1, "Can't load game.txt: the game didn't reach round 3."),
      ("--load missing.txt", 1, "Can't load missing.txt: no such file or folder."),
      ("--town 7 --load game.txt", 2, "--town can't be used with --load"),
    )
    run = run_command(options)
    expect run.exit_code == exit_code and run.stdout == "" and run.stderr.contains(reason)
  })
}
