// These tests run the real main on a simulated machine. A town is chosen by a trial game, so a
// change to the rules or to the computer's play can change town 7.
import sim
import server/scenarios {
  CommandResult, becomes_true, read_file, run_command, start_command, write_file,
}

// The first six lines that a game in town 7 is saved with.
fn opening(play: Str, level: Str = "normal") -> Text {
  "town 7\nplay {play}\nlevel {level}\n"
    + `bridges \/\/\/ /\\//\ -///|- /-|\/\`
    + "\nguests 1,1 7,3 6,1 5,5\nbarges E1 B1 C1 D1\n"
}

fn with_game(scene: fn()) { scenarios.run(main, autostart: false, scene) }

fn output(options: Str, input: Str = "") -> Text {
  run = run_command("--town 7 {options}", input: input)
  expect run.exit_code == 0 and run.stderr == ""
  run.stdout
}

// What's said from the first prompt on, without maps, standings and other indented lines.
fn dialogue(options: Str, input: Str) -> List<Text> {
  printed = output(options, input)
  lines = printed.lines()
    .filter(line => not (line.is_empty() or line.starts_with(" ") or line.starts_with("Swings")))
  first = lines.find_where(line => line.starts_with("Round")) else panic("there was no prompt")
  lines[first..].map(line => "{line}")
}

test "two people take turns, and neither may undo the other's swing" with scenarios {
  with_game(() => {
    expect dialogue("--play both", "d1 left\nd1 right\nz9\nb1 |\r\nquit\nc1 l\n") == [
      "Round 1 of 20. Your swing, Best Man?",
      "The Best Man swings D1 to | (opening a channel).",
      "The Bride steps onto A1.",
      "The Groom steps onto F2.",
      "The Piper steps onto D4.",
      "Round 1 of 20. Your swing, Harbormaster?",
      "D1 was just swung, and is locked for this turn.",
      "Round 1 of 20. Your swing, Harbormaster?",
      "Type a bridge from A1 to F4 and a way to swing it, such as C2 left, or help.",
      "Round 1 of 20. Your swing, Harbormaster?",
      "The Harbormaster swings B1 to | (opening a channel).",
      "A barge sails through B1 as far as B2.",
      "A barge sails through D1 as far as D2.",
      "Round 2 of 20. Your swing, Best Man?",
      "The wedding is postponed. Goodbye!",
    ]
  })
}

test "the computer takes the side that you don't" with scenarios {
  with_game(() => {
    as_party = dialogue("", "f1 l\n")
    expect as_party[0] == "Round 1 of 20. Your swing, Best Man?"
    expect as_party.count(line => line.starts_with("The Harbormaster swings")) == 1
    expect as_party.has("Round 2 of 20. Your swing, Best Man?")

    as_barges = output("--play barges")
    expect as_barges.count("The Best Man swings") == 1
    expect as_barges.ends_with("Your swing, Harbormaster?\nThe wedding is postponed. Goodbye!\n")
  })
}

test "looking around costs no turn, and doesn't change the computer's reply" with scenarios {
  with_game(() => {
    prompt = "Round 1 of 20. Your swing, Best Man?\n"
    curious = output("--level easy", "help\nroutes\nmap\nhint\ntry f1 r\na4 -\n")
    plain = output("--level easy", "a4 -\n")
    [opening, help, routes, map, hint, preview, rest] =
      curious.split_text(prompt).list() else panic("expected a prompt for each command")

    expect help.starts_with("THE AIM\n")
    expect routes.starts_with("  Bride: 2 swings\n")
    expect map.contains("THE SEA") and opening.ends_with(map)
    expect hint == "The old bridge keeper would swing C4 \\\n"
    expect preview.starts_with("If you do that:\n  The Best Man swings F1 to -")
    expect plain == opening + prompt + rest
  })
}

test "history lists each swing, with the standing after it" with scenarios {
  with_game(() => {
    printed = output("--play both", "history\nc2 left\ntry a1 l\nc2 left\nc1 -\nhistory\n")
    expect printed.contains("Best Man?\n  No swings yet.\nRound 1 of 20. Your swing, Best Man?\n")
    expect printed.lines().last_items(5) == [
      "Round 2 of 20. Your swing, Best Man?",
      "  Round 1, Best Man: C2 - (party 9, barges 11)",
      "  Round 1, Harbormaster: C1 - (party 9, barges 8)",
      "Round 2 of 20. Your swing, Best Man?",
      "The wedding is postponed. Goodbye!",
    ]
  })
}

test "the bell ends the game after forty swings, however many more are typed" with scenarios {
  with_game(() => {
    lines = dialogue("--play both", "b1 l\nf1 l\n".repeat(30))
    expect lines.count(line => line.contains(" swings ")) == 40
    expect lines[lines.size - 1].starts_with("DONG!")
  })
}

test "the computer plays itself to the end, the same way each time" with scenarios {
  with_game(() => {
    watched = output("--play neither")
    expect watched.ends_with("It's a draw.\n") and not watched.contains("Your swing")
    expect watched == output("--play neither")
  })
}

test "each level plays a game of its own, and the usual level is normal" with scenarios {
  set_time_limit(120s)
  with_game(() => {
    games = Level.all.map(level => output("--play neither --level {level.name}"))
    expect Set.of(games).size == 3
    expect output("--play neither") == games[Int(Level.normal)]
  })
}

test "a wrong option is refused" with scenarios {
  with_game(() => {
    for options in ["--play vicar", "--level 3", "--town -1", "--town x"] {
      expect run_command(options).exit_code == 2
    }
  })
}

test "save keeps a file current, and a refused name leaves it in use" with scenarios {
  with_game(() => {
    write_file("Notes.txt", "Buy flowers.\n")
    typed = "save Notes.txt\nc2 left\nsave My Game.txt\nsave Notes.txt\nc1 -\nquit\n"
    expect dialogue("--play both", typed) == [
      "Round 1 of 20. Your swing, Best Man?",
      "Can't save to Notes.txt: it already exists.",
      "Round 1 of 20. Your swing, Best Man?",
      "The Best Man swings C2 to - (opening a channel).",
      "The Bride steps onto A1.",
      "The Groom steps onto F2.",
      "The Piper steps onto D4.",
      "Round 1 of 20. Your swing, Harbormaster?",
      "Saving to My Game.txt.",
      "Round 1 of 20. Your swing, Harbormaster?",
      "Can't save to Notes.txt: it already exists.",
      "Round 1 of 20. Your swing, Harbormaster?",
      "The Harbormaster swings C1 to - (opening a channel).",
      "A barge sails through C1 as far as C3.",
      "Round 2 of 20. Your swing, Best Man?",
      "The wedding is postponed. Goodbye!",
    ]
    expect read_file("My Game.txt") == opening("both") + "C2 -\nC1 -\n"
    expect read_file("Notes.txt") == "Buy flowers.\n"
  })
}

test "saving costs no turn, and keeps the computer's reply without changing it" with scenarios {
  with_game(() => {
    saved = output("--level easy", "save game\nc4 \\\n")
    asked_again = "Saving to game.\nRound 1 of 20. Your swing, Best Man?\n"
    expect saved.replace(asked_again, "") == output("--level easy", "c4 \\\n")
    expect read_file("game") == opening("party", "easy") + "C4 \\\nE4 -\n"
  })
}

test "--save is silent, and keeps everything from the opening to the last swing" with scenarios {
  with_game(() => {
    expect output("--save unplayed") == output("")
    expect read_file("unplayed") == opening("party")

    typed = "b1 l\nf1 l\n".repeat(20)
    expect output("--play both --save whole", typed) == output("--play both", typed)
    expect read_file("whole")
      == opening("both") + "B1 |\nF1 |\nB1 \\\nF1 \\\nB1 -\nF1 -\nB1 /\nF1 /\n".repeat(5)
  })
}

test "a --save that can't start stops the program before it prints anything" with scenarios {
  with_game(() => {
    write_file("notes", "Buy flowers.\n")
    (name, reason) = each(("notes", "it already exists"), ("no/game", "no such file or folder"))
    expect run_command("--town 7 --save {name}")
      == CommandResult { exit_code: 1, stderr: "wedding: Can't save to {name}: {reason}.\n" }
    expect read_file("notes") == "Buy flowers.\n"
  })
}

test "a save that fails during play is reported, and the next one catches up" with scenarios {
  with_game(() => {
    run = start_command("--town 7 --play both --save game")
    expect becomes_true(1s, () => run.stdout().ends_with("Best Man?\n"))

    scenarios.set_disk_fault(:full)
    run.type_text("c2 -\n")
    expect becomes_true(1s, () => run.stdout().ends_with("Harbormaster?\n"))
    expect run.stdout().contains("onto D4.\nCan't save to game: the disk is full.\n")
    expect read_file("game") == opening("both")

    scenarios.set_disk_fault(:ok)
    run.type_text("c1 -\nquit\n")
    expect run.wait_for_exit(1s) == 0
    expect read_file("game") == opening("both") + "C2 -\nC1 -\n"
  })
}

test "a kill, a power cut or a failing disk never leaves half a record" with scenarios {
  set_time_limit(300s)
  with_game(() => {
    simulate(() => {
      _ = run_command("--town 7 --play both --save game", input: "c2 -\n")
    })

    saved = read_file("game")
    expect saved is none or saved == opening("both") or saved == opening("both") + "C2 -\n"
  })
}

test "of two games that start saving to one name at once, only one gets it" with scenarios {
  set_time_limit(300s)
  with_game(() => {
    scenarios.check_concurrent("--town 7 --play both --save game", "--town 7 --save game")
  })
}
