// These tests run the real main on a simulated machine. A town is chosen by a trial game, so a
// change to the rules or to the computer's play can change town 7.
import sim
import server/scenarios {
  CommandResult, becomes_true, read_file, run_command, start_command, write_file,
}

fn with_game(scene: fn()) { scenarios.run(main, autostart: false, scene) }

// What a run prints. It has to exit with 0, and say nothing on standard error.
fn output_of(options: Str, input: Str = "") -> Text {
  run = run_command(options, input: input)
  expect run.exit_code == 0 and run.stderr == ""
  run.stdout
}

// Expects the program to refuse the record in the file "game", and to print and save nothing.
fn expect_refused(options: Str, reason: Str) {
  expect run_command("--load game --save copy {options}")
    == CommandResult { exit_code: 1, stderr: "wedding: Can't load game: {reason}\n" }
  expect read_file("copy") is none
}

// A record's first six lines. Unless they're given, the places are the ones that town 7 is dealt.
fn opening(
  play: Str,
  level: Str = "normal",
  town: Int = 7,
  bridges: Str = `\/\/\/ /\\//\ -///|- /-|\/\`,
  guests: Str = "1,1 7,3 6,1 5,5",
  barges: Str = "E1 B1 C1 D1",
) -> Text {
  "town {town}\nplay {play}\nlevel {level}\nbridges {bridges}\nguests {guests}\nbarges {barges}\n"
}

// Town 7's barges as a person would list them, which isn't the order that they're dealt in.
const west_to_east = "B1 C1 D1 E1"

// The swings with which the computer plays itself to a draw in town 7, at the normal level.
fn drawn_game() -> Text {
  rows = [
    `C4 \, C2 -, E3 \, C1 -, C2 \, C3 |, C1 \, B1 -, C3 \, B2 -`,
    `B4 /, B3 |, B2 /, B4 -, B3 \, C4 -, C3 -, D2 |, D3 -, D1 -`,
    `D2 /, C3 \, F3 /, E3 |, C3 |, E4 |, E3 \, C3 \, E4 /, E2 -`,
    `C3 |, E1 -, C3 /, E3 |, E1 /, E4 -, E3 \, D2 -, D3 \, E3 |`,
  ]
  rows.join(", ").replace(", ", "\n") + "\n"
}

// The record with a comment at the top, and two after each of its first lines.
fn annotated(record: Str, lines: Int) -> Text {
  var text = "# Top\n"
  for at, line in record.lines() {
    text.add(if at < lines { "{line}\n# After line {at + 1}\n#\n" } else { "{line}\n" })
  }

  text
}

// What's printed after the title and the legend, without the maps.
fn story(printed: Str) -> List<Text> {
  printed.lines()[4..].filter(line => not is_part_of_map(line)).map(line => "{line}")
}

// Words are indented by two spaces or none, and a map's lines never are.
fn is_part_of_map(line: Str) -> Bool {
  line.is_empty() or (line.size - line.trim_start().size) is not 0 | 2
}

fn is_about_saving(line: Str) -> Bool {
  line.starts_with("Saving") or line.starts_with("Can't save")
}

// The numbers of each standing that's printed under a map.
fn standings(printed: Str) -> List<Text> {
  printed.lines()
    .filter_map(line => line.strip_prefix("Swings still needed: "))
    .map(rest => "{rest}")
}

// All that a loaded game prints once it has listed its swings.
fn after_history(printed: Str) -> Text {
  lines = printed.lines()
  last = lines.find_last_where(line => line.starts_with("  Round")) else panic("no history")
  lines[last + 1..].join("\n") + "\n"
}

test "two people take turns, and neither may undo the other's swing" with scenarios {
  with_game(() => {
    typed = "d1 left\nd1 right\nz9\nb1 |\r\nquit\nc1 l\n"
    expect story(output_of("--town 7 --play both", typed)) == [
      "Swings still needed: party 8, barges 13.",
      "Round 1 of 20. Your swing, Best Man?",
      "The Best Man swings D1 to | (opening a channel).",
      "The Bride steps onto A1.",
      "The Groom steps onto F2.",
      "The Piper steps onto D4.",
      "Swings still needed: party 8, barges 12.",
      "Round 1 of 20. Your swing, Harbormaster?",
      "D1 was just swung, and is locked for this turn.",
      "Round 1 of 20. Your swing, Harbormaster?",
      "Type a bridge from A1 to F4 and a way to swing it, such as C2 left, or help.",
      "Round 1 of 20. Your swing, Harbormaster?",
      "The Harbormaster swings B1 to | (opening a channel).",
      "A barge sails through B1 as far as B2.",
      "A barge sails through D1 as far as D2.",
      "Swings still needed: party 8, barges 11.",
      "Round 2 of 20. Your swing, Best Man?",
      "The wedding is postponed. Goodbye!",
    ]
  })
}

test "the computer takes the side that you don't" with scenarios {
  with_game(() => {
    as_party = story(output_of("--town 7", "f1 l\n"))
    expect as_party[1] == "Round 1 of 20. Your swing, Best Man?"
    expect as_party.count(line => line.starts_with("The Harbormaster swings")) == 1
    expect as_party.has("Round 2 of 20. Your swing, Best Man?")

    as_barges = output_of("--town 7 --play barges")
    expect as_barges.count("The Best Man swings") == 1
    expect as_barges.ends_with("Your swing, Harbormaster?\nThe wedding is postponed. Goodbye!\n")
  })
}

test "looking around costs no turn, and doesn't change the computer's reply" with scenarios {
  with_game(() => {
    prompt = "Round 1 of 20. Your swing, Best Man?\n"
    curious = output_of("--town 7 --level easy", "help\nroutes\nmap\nhint\ntry f1 r\na4 -\n")
    plain = output_of("--town 7 --level easy", "a4 -\n")
    [opening, help, routes, map, hint, preview, rest] =
      curious.split_text(prompt).list() else panic("expected a prompt for each command")

    expect help.starts_with("THE AIM\n")
    expect routes.starts_with("  Bride: 2 swings\n")
    expect map.contains("THE SEA") and opening.ends_with(map)
    expect hint == "The old bridge keeper would swing C4 \\\n"
    expect preview.starts_with("If you do that:\n  The Best Man swings F1 to -")
    expect plain == opening + prompt + rest
  })
}

test "history lists each swing, with the standing after it" with scenarios {
  with_game(() => {
    printed =
      output_of("--town 7 --play both", "history\nc2 left\ntry a1 l\nc2 left\nc1 -\nhistory\n")
    expect printed.contains("Best Man?\n  No swings yet.\nRound 1 of 20. Your swing, Best Man?\n")
    expect printed.lines().last_items(5) == [
      "Round 2 of 20. Your swing, Best Man?",
      "  Round 1, Best Man: C2 - (party 9, barges 11)",
      "  Round 1, Harbormaster: C1 - (party 9, barges 8)",
      "Round 2 of 20. Your swing, Best Man?",
      "The wedding is postponed. Goodbye!",
    ]
  })
}

test "the bell ends the game after forty swings, however many more are typed" with scenarios {
  with_game(() => {
    lines = story(output_of("--town 7 --play both", "b1 l\nf1 l\n".repeat(30)))
    expect lines.count(line => line.contains(" swings ")) == 40
    expect lines[lines.size - 1].starts_with("DONG!")
  })
}

test "the computer plays itself to the end, the same way each time" with scenarios {
  with_game(() => {
    watched = output_of("--town 7 --play neither")
    expect watched.ends_with("It's a draw.\n") and not watched.contains("Your swing")
    expect watched == output_of("--town 7 --play neither")
  })
}

test "each level plays a game of its own, and the usual level is normal" with scenarios {
  set_time_limit(120s)
  with_game(() => {
    games = Level.all.map(level => output_of("--town 7 --play neither --level {level.name}"))
    expect Set.of(games).size == 3
    expect output_of("--town 7 --play neither") == games[Int(Level.normal)]
  })
}

test "a wrong option is refused" with scenarios {
  with_game(() => {
    for options in [
      "--play vicar",
      "--level 3",
      "--town -1",
      "--town x",
      "--town 7 --load game",
      "--round 2",
      "--load game --round x",
    ] {
      expect run_command(options).exit_code == 2
    }
  })
}

test "save keeps a file current, and a refused name leaves it in use" with scenarios {
  with_game(() => {
    write_file("Notes.txt", "Buy flowers.\n")
    typed = "save Notes.txt\nc2 left\nsave My Game.txt\nsave Notes.txt\nc1 -\nquit\n"
    expect story(output_of("--town 7 --play both", typed)) == [
      "Swings still needed: party 8, barges 13.",
      "Round 1 of 20. Your swing, Best Man?",
      "Can't save to Notes.txt: it already exists.",
      "Round 1 of 20. Your swing, Best Man?",
      "The Best Man swings C2 to - (opening a channel).",
      "The Bride steps onto A1.",
      "The Groom steps onto F2.",
      "The Piper steps onto D4.",
      "Swings still needed: party 9, barges 11.",
      "Round 1 of 20. Your swing, Harbormaster?",
      "Saving to My Game.txt.",
      "Round 1 of 20. Your swing, Harbormaster?",
      "Can't save to Notes.txt: it already exists.",
      "Round 1 of 20. Your swing, Harbormaster?",
      "The Harbormaster swings C1 to - (opening a channel).",
      "A barge sails through C1 as far as C3.",
      "Swings still needed: party 9, barges 8.",
      "Round 2 of 20. Your swing, Best Man?",
      "The wedding is postponed. Goodbye!",
    ]
    expect read_file("My Game.txt") == opening("both") + "C2 -\nC1 -\n"
    expect read_file("Notes.txt") == "Buy flowers.\n"
  })
}

test "saving costs no turn, and keeps the computer's reply without changing it" with scenarios {
  with_game(() => {
    saved = output_of("--town 7 --level easy", "save game\nc4 \\\n")
    asked_again = "Saving to game.\nRound 1 of 20. Your swing, Best Man?\n"
    expect saved.replace(asked_again, "") == output_of("--town 7 --level easy", "c4 \\\n")
    expect read_file("game") == opening("party", "easy") + "C4 \\\nE4 -\n"
  })
}

test "--save is silent, and keeps everything from the opening to the last swing" with scenarios {
  with_game(() => {
    expect output_of("--town 7 --save unplayed") == output_of("--town 7")
    expect read_file("unplayed") == opening("party")

    typed = "b1 l\nf1 l\n".repeat(20)
    expect output_of("--town 7 --play both --save whole", typed)
      == output_of("--town 7 --play both", typed)
    expect read_file("whole")
      == opening("both") + "B1 |\nF1 |\nB1 \\\nF1 \\\nB1 -\nF1 -\nB1 /\nF1 /\n".repeat(5)
  })
}

test "a --save that can't start stops the program before it prints anything" with scenarios {
  with_game(() => {
    write_file("notes", "Buy flowers.\n")
    (name, reason) = each(("notes", "it already exists"), ("no/game", "no such file or folder"))
    expect run_command("--town 7 --save {name}")
      == CommandResult { exit_code: 1, stderr: "wedding: Can't save to {name}: {reason}.\n" }
    expect read_file("notes") == "Buy flowers.\n"
  })
}

test "a save that fails during play is reported, and the next one catches up" with scenarios {
  with_game(() => {
    run = start_command("--town 7 --play both --save game")
    expect becomes_true(1s, () => run.stdout().ends_with("Best Man?\n"))

    scenarios.set_disk_fault(:full)
    run.type_text("c2 -\n")
    expect becomes_true(1s, () => run.stdout().ends_with("Harbormaster?\n"))
    expect run.stdout().contains("onto D4.\nCan't save to game: the disk is full.\n")
    expect read_file("game") == opening("both")

    scenarios.set_disk_fault(:ok)
    run.type_text("c1 -\nquit\n")
    expect run.wait_for_exit(1s) == 0
    expect read_file("game") == opening("both") + "C2 -\nC1 -\n"
  })
}

test "a kill, a power cut or a failing disk never leaves half a record" with scenarios {
  set_time_limit(300s)
  with_game(() => {
    simulate(() => {
      _ = run_command("--town 7 --play both --save game", input: "c2 -\n")
    })

    saved = read_file("game")
    expect saved is none or saved == opening("both") or saved == opening("both") + "C2 -\n"
  })
}

test "of two games that start saving to one name at once, only one gets it" with scenarios {
  set_time_limit(300s)
  with_game(() => {
    scenarios.check_concurrent("--town 7 --play both --save game", "--town 7 --save game")
  })
}

test "a loaded game shows its history, keeps its locks, and can be saved over" with scenarios {
  with_game(() => {
    unbroken = output_of("--town 7 --play both --save 'My Game.txt'", "c2 -\nc1 -\n")
    loaded = output_of("--load 'My Game.txt' --save 'My Game.txt'", "c1 right\nc2 \\\nc2 /\nquit\n")
    expect loaded.lines()[..4] == unbroken.lines()[..4]
    expect story(loaded) == [
      "  Round 1, Best Man: C2 - (party 9, barges 11)",
      "  Round 1, Harbormaster: C1 - (party 9, barges 8)",
      "Swings still needed: party 9, barges 8.",
      "Round 2 of 20. Your swing, Best Man?",
      "C1 was just swung, and is locked for this turn.",
      "Round 2 of 20. Your swing, Best Man?",
      "You can't take back your last swing, but C2 can swing on.",
      "Round 2 of 20. Your swing, Best Man?",
      "The Best Man swings C2 to / (making a street).",
      "The Bride steps off A1 to the southeast.",
      "The Groom steps off F2 to the northwest.",
      "The Piper steps off D4 to the northwest.",
      "Swings still needed: party 8, barges 10.",
      "Round 2 of 20. Your swing, Harbormaster?",
      "The wedding is postponed. Goodbye!",
    ]
    expect read_file("My Game.txt") == opening("both") + "C2 -\nC1 -\nC2 /\n"
  })
}

test "loading alone writes nothing, and save then writes the settings in force" with scenarios {
  with_game(() => {
    write_file("game", "# Mine\n" + opening("party"))
    expect output_of("--load game --play both", "c2 -\n").contains("rules.\n  No swings yet.\n")
    expect read_file("game") == "# Mine\n" + opening("party")

    _ = output_of("--load game --play both --level easy", "c2 -\nsave ./game\n")
    expect read_file("game") == "# Mine\n" + opening("both", "easy") + "C2 -\n"
  })
}

test "the computer's replies carry on as they would have" with scenarios {
  with_game(() => {
    write_file("game", opening("party", "easy", barges: west_to_east) + "C4 \\\nE4 -\nB4 /\n")
    later = "F3 /\nE3 \\\nA3 /\n"
    loaded = output_of("--load game", later)
    expect story(loaded).filter(line => line.starts_with("The Harbormaster")) == [
      "The Harbormaster swings E2 to | (opening a channel).",
      "The Harbormaster swings C1 to | (opening a channel).",
      "The Harbormaster swings C4 to | (opening a channel).",
      "The Harbormaster swings D2 to - (opening a channel).",
    ]
    expect output_of("--town 7 --level easy", "C4 \\\nB4 /\n{later}")
      .ends_with(after_history(loaded))
  })
}

test "a game goes on the same from any swing, with the settings that override its record"
    with scenarios {
  set_time_limit(120s)
  with_game(() => {
    unbroken = output_of("--town 7 --play neither --level easy --save whole")
    whole = read_file("whole") else panic("the game wasn't saved")
    swings = whole.lines()[6..]
    for kept in [1, 2, 9, swings.size - 1] {
      write_file("part", opening("both", "hard") + swings[..kept].join("\n"))
      loaded = output_of("--load part --play neither --level easy --save part")
      expect unbroken.ends_with(after_history(loaded))
      expect read_file("part") == whole
    }
  })
}

test "a puzzle's opening counts, whatever its town would deal" with scenarios {
  with_game(() => {
    write_file(
      "puzzle.txt",
      """
        # The Best Man wins with his next swing.
        Town 7
        play party
        level  easy

        bridges ////// ////// ////// //////
        guests 4,3 4,3 c2 c2
        barges sea c2 SEA f4

        c2r
        F4 left
        """,
    )
    expect story(output_of("--load puzzle.txt --play barges")) == [
      "  Round 1, Best Man: C2 - (party 1, barges 5)",
      "  Round 1, Harbormaster: F4 | (party 1, barges 4)",
      `The Best Man swings C2 to \ (making a street).`,
      "The Vicar and Piper ride around with it.",
      "The Vicar and Piper step off C2 into the church!",
      "Swings still needed: party 0, barges 3.",
      "The party is together at last. The Best Man wins!",
    ]
  })
}

test "a town's number gives the game that it always has" with scenarios {
  with_game(() => {
    _ = output_of("--town 7 --play neither --save game")
    expect read_file("game") == opening("neither") + drawn_game()
  })
}

test "a finished game shows its history, its last map and its verdict" with scenarios {
  with_game(() => {
    write_file("game", opening("neither", barges: west_to_east) + drawn_game())
    loaded = output_of("--load game")
    expect story(loaded)[38..] == [
      `  Round 20, Best Man: D3 \ (party 1, barges 2)`,
      "  Round 20, Harbormaster: E3 | (party 1, barges 1)",
      "Swings still needed: party 1, barges 1.",
      "DONG! The bell rings with both sides level. It's a draw.",
    ]
    expect loaded.count("THE SEA") == 1
    expect output_of("--town 7 --play neither").ends_with(after_history(loaded))
  })
}

test "a missing or bad record stops the program before it prints or saves anything" with scenarios {
  with_game(() => {
    expect_refused("", "no such file or folder.")
    write_file("game", opening("both", barges: "sea sea sea sea"))
    expect_refused("", "line 6: The barges are already at sea.")
  })
}

test "of two games that save over one loaded file, the second leaves it alone" with scenarios {
  with_game(() => {
    write_file("game", opening("both"))
    slower = start_command("--load game --save game")
    expect becomes_true(1s, () => slower.stdout().ends_with("Best Man?\n"))
    _ = output_of("--load game --save game", "c2 -\n")

    slower.type_text("d1 |\nquit\n")
    expect slower.wait_for_exit(1s) == 0
    expect slower.stdout().contains("\nCan't save to game: it already exists.\n")
    expect read_file("game") == opening("both") + "C2 -\n"
  })
}

test "--round goes back, and the file that it came from can't be saved over" with scenarios {
  with_game(() => {
    whole = opening("both") + "C2 -\nC1 -\nC2 /\n"
    write_file("My Game.txt", whole)
    typed = "save My Game.txt\nhistory\nsave retry\nquit\n"
    expect story(output_of("--load 'My Game.txt' --round 2", typed)) == [
      "  Round 1, Best Man: C2 - (party 9, barges 11)",
      "  Round 1, Harbormaster: C1 - (party 9, barges 8)",
      "Swings still needed: party 9, barges 8.",
      "Round 2 of 20. Your swing, Best Man?",
      "Can't save to My Game.txt: it already exists.",
      "Round 2 of 20. Your swing, Best Man?",
      "  Round 1, Best Man: C2 - (party 9, barges 11)",
      "  Round 1, Harbormaster: C1 - (party 9, barges 8)",
      "Round 2 of 20. Your swing, Best Man?",
      "Saving to retry.",
      "Round 2 of 20. Your swing, Best Man?",
      "The wedding is postponed. Goodbye!",
    ]
    expect run_command("--load 'My Game.txt' --round 2 --save './My Game.txt'").exit_code == 1
    expect read_file("My Game.txt") == whole
    expect read_file("retry") == opening("both") + "C2 -\nC1 -\n"
  })
}

test "the computer plays the same game again from an earlier round" with scenarios {
  with_game(() => {
    whole = opening("neither") + drawn_game()
    write_file("game", whole)
    _ = output_of("--load game --round {each(1, 12, 20)} --save again")
    expect read_file("again") == whole
  })
}

test "--round needs a round that was reached, in a record that's good to the end" with scenarios {
  with_game(() => {
    write_file("game", opening("both", barges: west_to_east) + "C2 -\nC1 -\n")
    for round in [0, 3] {
      expect_refused("--round {round}", "the game didn't reach round {round}.")
    }

    swings = "C2 -\nC1 -\n# The Best Man thinks again.\nC2 \\\n"
    write_file("game", opening("both", barges: west_to_east) + swings)
    expect_refused(
      "--round 1",
      "line 10: You can't take back your last swing, but C2 can swing on.",
    )
  })
}

test "the level can be changed again and again, and the last one counts" with scenarios {
  with_game(() => {
    printed = output_of("--town 7", "c2 -\nlevel hard\n  LEVEL   Easy \na4 left\nf4 right\nquit\n")
    expect story(printed)[8..] == [
      "Swings still needed: party 9, barges 8.",
      "Round 2 of 20. Your swing, Best Man?",
      "The computer's level is now hard.",
      "Round 2 of 20. Your swing, Best Man?",
      "The computer's level is now easy.",
      "Round 2 of 20. Your swing, Best Man?",
      "The Best Man swings A4 to | (opening a channel).",
      "The Bride steps off A1 to the southeast.",
      "The Groom steps off F2 to the northwest.",
      "The Piper steps off D4 to the northwest.",
      "The Harbormaster swings E2 to - (opening a channel).",
      "Swings still needed: party 9, barges 7.",
      "Round 3 of 20. Your swing, Best Man?",
      "The Best Man swings F4 to | (opening a channel).",
      "The Bride steps onto B2.",
      "The Groom steps onto E1.",
      "The Piper steps onto D3.",
      "The Harbormaster swings B1 to | (opening a channel).",
      "A barge sails through B1 as far as C3.",
      "Swings still needed: party 9, barges 6.",
      "Round 4 of 20. Your swing, Best Man?",
      "The wedding is postponed. Goodbye!",
    ]
    expect printed.count("THE SEA") == 4
  })
}

test "a change is saved straight after its line, and holds even if that fails" with scenarios {
  with_game(() => {
    prompt = "Round 1 of 20. Your swing, Best Man?\n"
    run = start_command("--town 7 --save game")
    run.type_text("level easy\n")
    expect becomes_true(1s, () => run.stdout().ends_with("now easy.\n{prompt}"))
    expect read_file("game") == opening("party", "easy")

    scenarios.set_disk_fault(:full)
    run.type_text("level hard\n")
    refused = "now hard.\nCan't save to game: the disk is full.\n{prompt}"
    expect becomes_true(1s, () => run.stdout().ends_with(refused))
    expect read_file("game") == opening("party", "easy")

    // Naming the level that's in force saves too.
    scenarios.set_disk_fault(:ok)
    run.type_text("level hard\nquit\n")
    expect run.wait_for_exit(1s) == 0
    expect read_file("game") == opening("party", "hard")
  })
}

test "a record can't change a setting among its swings" with scenarios {
  with_game(() => {
    write_file("game", opening("both") + "C2 -\nlevel easy\nC1 -\n")
    expect_refused("", "line 8: Expected a swing, such as C2 left.")
  })
}

test "a friend sits down, the locks stay, and the saved game has both sides" with scenarios {
  with_game(() => {
    printed =
      output_of("--town 7 --save game.txt", "c2 -\nplay both\nc1 left\nc2 right\nhistory\nquit\n")
    expect story(printed)[9..] == [
      "Round 2 of 20. Your swing, Best Man?",
      "You now play both sides.",
      "Round 2 of 20. Your swing, Best Man?",
      "C1 was just swung, and is locked for this turn.",
      "Round 2 of 20. Your swing, Best Man?",
      "You can't take back your last swing, but C2 can swing on.",
      "Round 2 of 20. Your swing, Best Man?",
      "  Round 1, Best Man: C2 - (party 9, barges 11)",
      "  Round 1, Harbormaster: C1 - (party 9, barges 8)",
      "Round 2 of 20. Your swing, Best Man?",
      "The wedding is postponed. Goodbye!",
    ]
    expect printed.count("THE SEA") == 2
    expect read_file("game.txt") == opening("both") + "C2 -\nC1 -\n"

    expect story(output_of("--load game.txt", "a4 left\nf4 right\nquit\n")).last_items(5) == [
      "Round 2 of 20. Your swing, Harbormaster?",
      "The Harbormaster swings F4 to | (opening a channel).",
      "Swings still needed: party 9, barges 7.",
      "Round 3 of 20. Your swing, Best Man?",
      "The wedding is postponed. Goodbye!",
    ]
  })
}

test "when you give up the side whose turn it is, the computer swings at once" with scenarios {
  with_game(() => {
    expect story(output_of("--town 7", "play party\nPlay  BARGES\nc1 -\nquit\n")) == [
      "Swings still needed: party 8, barges 13.",
      "Round 1 of 20. Your swing, Best Man?",
      "You now play the Best Man.",
      "Round 1 of 20. Your swing, Best Man?",
      "You now play the Harbormaster.",
      `The Best Man swings C4 to \ (making a street).`,
      "The Bride steps onto A1.",
      "The Groom steps onto F2.",
      "The Piper steps onto D4.",
      "Swings still needed: party 8, barges 14.",
      "Round 1 of 20. Your swing, Harbormaster?",
      "The Harbormaster swings C1 to - (opening a channel).",
      "A barge sails through C1 as far as C2.",
      `The Best Man swings E3 to \ (making a street).`,
      "The Bride steps off A1 to the southeast.",
      "The Groom steps off F2 to the northwest.",
      "The Piper steps off D4 to the northwest.",
      "Swings still needed: party 8, barges 14.",
      "Round 2 of 20. Your swing, Harbormaster?",
      "The wedding is postponed. Goodbye!",
    ]
  })
}

test "the computer can be left to finish a puzzle, with a map each round" with scenarios {
  with_game(() => {
    puzzle = opening("party", "easy", town: 3, guests: "4,3 3,4 4,3 5,1", barges: "sea sea A2 F3")
    write_file("puzzle.txt", puzzle)
    printed = output_of("--load puzzle.txt", "level hard\nplay neither\n")
    expect printed.contains("Best Man?\nThe computer now plays both sides.\nThe Best Man swings")
    expect story(printed).filter(line => line.contains(" swings ")) == [
      "  No swings yet.",
      "The Best Man swings A3 to / (making a street).",
      "The Harbormaster swings A2 to | (opening a channel).",
      "The Best Man swings E1 to | (opening a channel).",
      "The Harbormaster swings A3 to | (opening a channel).",
      "The Best Man swings E1 to / (making a street).",
      "The Harbormaster swings F4 to - (opening a channel).",
      "The Best Man swings E2 to | (opening a channel).",
      "The Harbormaster swings A4 to | (opening a channel).",
    ]
    expect printed.ends_with("The Harbormaster wins!\n") and printed.count("THE SEA") == 5
    expect read_file("puzzle.txt") == puzzle
  })
}

test "a setting that isn't understood gets advice, and changes nothing" with scenarios {
  with_game(() => {
    prompt = "Round 1 of 20. Your swing, Best Man?\n"
    advice = "Type play and then party, barges, both or neither.\n{prompt}".repeat(3)
      + "Type level and then easy, normal or hard.\n{prompt}".repeat(3)
    mistakes = "play\nplay groom\nplay both now\nlevel\nlevel 3\nlevel easy hard\n"
    expect output_of("--town 7 --save game", "{mistakes}c2 -\nquit\n")
      == output_of("--town 7", "c2 -\nquit\n").replace(prompt, prompt + advice)
    expect read_file("game") == opening("party") + "C2 -\nC1 -\n"
  })
}

test "a game whose sides changed goes on the same once it's loaded" with scenarios {
  set_time_limit(120s)
  with_game(() => {
    // The computer has had fewer turns than the new sides would have given it, or more.
    (sides, earlier, later) = each(
      ("both", "c2 -\nc1 -\na4 l\nf4 r\nplay party\n", "a1 l\nf1 l\na3 l\nplay neither\n"),
      ("barges", "c1 -\na4 l\nplay both\nf4 r\nplay party\n", "a1 l\nf1 l\nplay neither\n"),
    )
    unbroken = output_of("--town 7 --play {sides} --level easy --save whole", earlier + later)
    _ = output_of("--town 7 --play {sides} --level easy --save part", earlier)
    _ = output_of("--load part --save part", later)
    expect unbroken.contains("The computer now plays both sides.")
    expect read_file("part") == read_file("whole")
  })
}

test "a file that someone has put back to an earlier level is left alone" with scenarios {
  with_game(() => {
    run = start_command("--town 7 --save game")
    run.type_text("level easy\n")
    expect becomes_true(1s, () => read_file("game") == opening("party", "easy"))
    _ = output_of("--load game --save game", "level normal\n")

    run.type_text("play both\nquit\n")
    expect run.wait_for_exit(1s) == 0
    expect run.stdout().contains("both sides.\nCan't save to game: it already exists.\n")
    expect read_file("game") == opening("party", "normal")
  })
}

test "a guest's count doesn't rely on the locked bridge" with scenarios {
  set_time_limit(120s)
  with_game(() => {
    typed = "E3 /\nE2 |\nA3 |\nC3 |\nC4 \\\ntry A3 \\\nA3 \\\nroutes\nhistory\nquit\n"
    printed = output_of("--town 91 --play both", typed)
    expect printed.contains("  Piper on A3: 5 swings\n")
    expect printed.contains("rides around with it.\n  Swings still needed: party 12, barges 11.\n")
    expect printed.contains("  Round 3, Harbormaster: A3 \\ (party 12, barges 11)\n")
    expect standings(printed).last() == "party 12, barges 11."
  })
}

test "nor on taking back the Best Man's last swing, whoever's turn it is" with scenarios {
  with_game(() => {
    puzzle = opening(
      "both",
      town: 1,
      bridges: `|/\/\| /\//// //|-\/ -|-//|`,
      guests: "A2 4,3 4,3 4,3",
      barges: "B1 sea sea sea",
    )
    write_file("game", puzzle)
    printed = output_of("--load game", "B2 -\nroutes\nF4 /\nroutes\nquit\n")
    expect printed.count("  Bride: 4 swings\n") == 2
    expect standings(printed) == ["party 2, barges 3.", "party 4, barges 2.", "party 4, barges 2."]
  })
}

test "once the Best Man has no swing left, nothing is barred in a guest's count" with scenarios {
  with_game(() => {
    swings = "F1 r\nF4 r\n".repeat(18) + "F1 r\nA2 /\n"
    puzzle = opening(
      "both",
      town: 1,
      bridges: `|/\/\| |\//// //|-\/ -|-//|`,
      guests: "A2 4,3 4,3 4,3",
      barges: "B1 sea sea sea",
    )
    write_file("game", puzzle + swings)
    printed = output_of("--load game", "B2 -\nroutes\nquit\n")
    expect printed.contains("  Bride: 3 swings\n")
    expect standings(printed) == ["party 2, barges 3.", "party 3, barges 2."]
  })
}

test "a lock doesn't count at the bell" with scenarios {
  with_game(() => {
    swings = "F1 r\nF4 r\n".repeat(19) + "F1 r\n"
    puzzle = opening(
      "both",
      town: 1,
      bridges: `\//\/\ |/\-|\ |\|\/- //\/|/`,
      guests: "A3 4,3 4,3 4,3",
      barges: "A1 sea sea sea",
    )
    write_file("game", puzzle + swings)
    printed = output_of("--load game", "try A3 \\\nA3 \\\n")
    verdict = "DONG! The bell rings with the party ahead. The Best Man wins!\n"
    expect printed.contains("  Swings still needed: party 2, barges 3.\n  {verdict}")
    expect printed.ends_with("\nSwings still needed: party 2, barges 3.\n{verdict}")
  })
}

test "the computer plays on as it always has, while a lock raises the count" with scenarios {
  set_time_limit(120s)
  with_game(() => {
    printed = output_of("--town 20 --play neither --save game")
    rows = [
      `C3 /, E1 |, E2 \, E3 |, E4 \, C3 |, C4 /, B1 -, D2 |, B3 |, B2 /, D2 \, C3 /`,
      `B4 |, D2 |, C1 -, B3 \, D2 \, B4 \, D1 -, D2 -, E2 -, D2 /, B2 -, A1 |`,
    ]
    saved = read_file("game") else panic("the game wasn't saved")
    expect saved.lines()[6..].join(", ") == rows.join(", ")
    expect standings(printed)[..3]
      == ["party 6, barges 9.", "party 5, barges 9.", "party 5, barges 8."]
    expect printed.ends_with("The party is together at last. The Best Man wins!\n")
  })
}

test "a barge's count allows for its sailing before the way is clear" with scenarios {
  set_time_limit(120s)
  with_game(() => {
    typed = "D1 |\nF3 |\ntry B1 -\nB1 -\nroutes\nF4 left\nhistory\nquit\n"
    printed = output_of("--town 765 --play both", typed)
    expect printed.contains("  1 barge above B1: 3 swings\n")
    expect printed.contains("to the northeast.\n  Swings still needed: party 9, barges 8.\n")
    expect printed.contains("  Round 2, Best Man: B1 - (party 9, barges 8)\n")
    expect standings(printed).last_items(2) == ["party 9, barges 8.", "party 9, barges 11."]
  })
}

test "saving over a puzzle keeps its comments, and adds new swings after them" with scenarios {
  with_game(() => {
    title = "# Puzzle: Keep the barges in.\n"
    note = "# The Bride has FAR to go.\n"
    plain = opening("both", barges: west_to_east)
    write_file("p", title + plain.replace("guests", "  {note}guests") + "\nc2 left\n# Now what?\n")
    _ = output_of("--load p --save p", "c1 -\nquit\n")
    expect read_file("p")
      == title + plain.replace("guests", "{note}guests") + "C2 -\n# Now what?\nC1 -\n"
    expect story(output_of("--load p", "quit\n"))[..2] == [
      "  Round 1, Best Man: C2 - (party 9, barges 11)",
      "  Round 1, Harbormaster: C1 - (party 9, barges 8)",
    ]
  })
}

test "every way of saving keeps the comments, but for those after a dropped swing" with scenarios {
  set_time_limit(120s)
  with_game(() => {
    write_file("game", annotated(opening("both") + "C2 -\nC1 -\nC2 /\n", 9))
    (round, swings) =
      each(("", "C2 -\nC1 -\nC2 /\n"), ("--round 2", "C2 -\nC1 -\n"), ("--round 1", ""))
    typed = "F1 |\nsave named\nlevel easy\nB1 |\n"
    _ = output_of("--load game {round} --level hard --save first", typed)

    lines = 6 + swings.count("\n")
    expect read_file("first") == annotated(opening("both", "hard") + swings + "F1 |\n", lines)
    expect read_file("named") == annotated(opening("both", "easy") + swings + "F1 |\nB1 |\n", lines)
  })
}

test "a file is saved by any path to it, and its neighbor is left alone" with scenarios {
  with_game(() => {
    write_file("saves/notes", "Buy flowers.\n")
    typed = "c2 -\nsave saves/../saves/a\nsave saves/notes\nc1 -\nquit\n"
    expect story(output_of("--town 7 --play both --save saves/a", typed))
        .filter(line => is_about_saving(line))
      == ["Saving to saves/../saves/a.", "Can't save to saves/notes: it already exists."]
    expect read_file("saves/a") == opening("both") + "C2 -\nC1 -\n"
    expect read_file("saves/notes") == "Buy flowers.\n"
    expect standings(output_of("--load saves/a", "quit\n")) == ["party 9, barges 8."]
  })
}

test "an identical record in another folder isn't the loaded one, by any path" with scenarios {
  with_game(() => {
    record = opening("both") + "C2 -\n"
    write_file("saves/a", record)
    write_file("kept/a", record)
    typed = "save kept/a\nsave kept/../saves/a\nc1 -\nsave saves/../kept/a\nquit\n"
    expect story(output_of("--load saves/a", typed)).filter(line => is_about_saving(line)) == [
      "Can't save to kept/a: it already exists.",
      "Saving to kept/../saves/a.",
      "Can't save to saves/../kept/a: it already exists.",
    ]
    expect standings(output_of("--load kept/a", "quit\n")) == ["party 9, barges 11."]
    refusal = "wedding: Can't save to kept/../saves/a: it already exists.\n"
    expect run_command("--load saves/a --round 2 --save kept/../saves/a")
      == CommandResult { exit_code: 1, stderr: refusal }
    expect read_file("saves/a") == record + "C1 -\n"
    expect read_file("kept/a") == record
  })
}
