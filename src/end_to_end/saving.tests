// Saving a game, by `save` and by --save.
import sim
import server/scenarios {
  CommandResult, becomes_true, read_file, run_command, start_command, write_file,
}
import ../main { opening, output_of, standings, story, with_game }

fn is_about_saving(line: Str) -> Bool {
  line.starts_with("Saving") or line.starts_with("Can't save")
}

test "save keeps a file current, and a refused name leaves it in use" with scenarios {
  with_game(() => {
    write_file("Notes.txt", "Buy flowers.\n")
    typed = "save Notes.txt\nc2 left\nsave My Game.txt\nsave Notes.txt\nc1 -\nquit\n"
    expect story(output_of("--town 7 --play both", typed)) == [
      "Swings still needed: party 8, barges 13.",
      "Round 1 of 20. Your swing, Best Man?",
      "Can't save to Notes.txt: it already exists.",
      "Round 1 of 20. Your swing, Best Man?",
      "The Best Man swings C2 to - (opening a channel).",
      "The Bride steps onto A1.",
      "The Groom steps onto F2.",
      "The Piper steps onto D4.",
      "Swings still needed: party 9, barges 11.",
      "Round 1 of 20. Your swing, Harbormaster?",
      "Saving to My Game.txt.",
      "Round 1 of 20. Your swing, Harbormaster?",
      "Can't save to Notes.txt: it already exists.",
      "Round 1 of 20. Your swing, Harbormaster?",
      "The Harbormaster swings C1 to - (opening a channel).",
      "A barge sails through C1 as far as C3.",
      "Swings still needed: party 9, barges 8.",
      "Round 2 of 20. Your swing, Best Man?",
      "The wedding is postponed. Goodbye!",
    ]
    expect read_file("My Game.txt") == opening("both") + "C2 -\nC1 -\n"
    expect read_file("Notes.txt") == "Buy flowers.\n"
  })
}

test "saving costs no turn, and keeps the computer's reply without changing it" with scenarios {
  with_game(() => {
    saved = output_of("--town 7 --level easy", "save game\nc4 \\\n")
    asked_again = "Saving to game.\nRound 1 of 20. Your swing, Best Man?\n"
    expect saved.replace(asked_again, "") == output_of("--town 7 --level easy", "c4 \\\n")
    expect read_file("game") == opening("party", "easy") + "C4 \\\nE4 -\n"
  })
}

test "--save is silent, and keeps everything from the opening to the last swing" with scenarios {
  with_game(() => {
    expect output_of("--town 7 --save unplayed") == output_of("--town 7")
    expect read_file("unplayed") == opening("party")

    typed = "b1 l\nf1 l\n".repeat(20)
    expect output_of("--town 7 --play both --save whole", typed)
      == output_of("--town 7 --play both", typed)
    expect read_file("whole")
      == opening("both") + "B1 |\nF1 |\nB1 \\\nF1 \\\nB1 -\nF1 -\nB1 /\nF1 /\n".repeat(5)
  })
}

test "a --save that can't start stops the program before it prints anything" with scenarios {
  with_game(() => {
    write_file("notes", "Buy flowers.\n")
    (name, reason) = each(("notes", "it already exists"), ("no/game", "no such file or folder"))
    expect run_command("--town 7 --save {name}")
      == CommandResult { exit_code: 1, stderr: "wedding: Can't save to {name}: {reason}.\n" }
    expect read_file("notes") == "Buy flowers.\n"
  })
}

test "a save that fails during play is reported, and the next one catches up" with scenarios {
  with_game(() => {
    run = start_command("--town 7 --play both --save game")
    expect becomes_true(1s, () => run.stdout().ends_with("Best Man?\n"))

    scenarios.set_disk_fault(:full)
    run.type_text("c2 -\n")
    expect becomes_true(1s, () => run.stdout().ends_with("Harbormaster?\n"))
    expect run.stdout().contains("onto D4.\nCan't save to game: the disk is full.\n")
    expect read_file("game") == opening("both")

    scenarios.set_disk_fault(:ok)
    run.type_text("c1 -\nquit\n")
    expect run.wait_for_exit(1s) == 0
    expect read_file("game") == opening("both") + "C2 -\nC1 -\n"
  })
}

test "a kill, a power cut or a failing disk never leaves half a record" with scenarios {
  set_time_limit(300s)
  with_game(() => {
    simulate(() => {
      _ = run_command("--town 7 --play both --save game", input: "c2 -\n")
    })

    saved = read_file("game")
    expect saved is none or saved == opening("both") or saved == opening("both") + "C2 -\n"
  })
}

test "of two games that start saving to one name at once, only one gets it" with scenarios {
  set_time_limit(300s)
  with_game(() => {
    scenarios.check_concurrent("--town 7 --play both --save game", "--town 7 --save game")
  })
}

test "of two games that save over one loaded file, the second leaves it alone" with scenarios {
  with_game(() => {
    write_file("game", opening("both"))
    slower = start_command("--load game --save game")
    expect becomes_true(1s, () => slower.stdout().ends_with("Best Man?\n"))
    _ = output_of("--load game --save game", "c2 -\n")

    slower.type_text("d1 |\nquit\n")
    expect slower.wait_for_exit(1s) == 0
    expect slower.stdout().contains("\nCan't save to game: it already exists.\n")
    expect read_file("game") == opening("both") + "C2 -\n"
  })
}

test "a file that someone has put back to an earlier level is left alone" with scenarios {
  with_game(() => {
    run = start_command("--town 7 --save game")
    run.type_text("level easy\n")
    expect becomes_true(1s, () => read_file("game") == opening("party", "easy"))
    _ = output_of("--load game --save game", "level normal\n")

    run.type_text("play both\nquit\n")
    expect run.wait_for_exit(1s) == 0
    expect run.stdout().contains("both sides.\nCan't save to game: it already exists.\n")
    expect read_file("game") == opening("party", "normal")
  })
}

test "a file is saved by any path to it, and its neighbor is left alone" with scenarios {
  with_game(() => {
    write_file("saves/notes", "Buy flowers.\n")
    typed = "c2 -\nsave saves/../saves/a\nsave saves/notes\nc1 -\nquit\n"
    expect story(output_of("--town 7 --play both --save saves/a", typed))
        .filter(line => is_about_saving(line))
      == ["Saving to saves/../saves/a.", "Can't save to saves/notes: it already exists."]
    expect read_file("saves/a") == opening("both") + "C2 -\nC1 -\n"
    expect read_file("saves/notes") == "Buy flowers.\n"
    expect standings(output_of("--load saves/a", "quit\n")) == ["party 9, barges 8."]
  })
}

test "an identical record in another folder isn't the loaded one, by any path" with scenarios {
  with_game(() => {
    record = opening("both") + "C2 -\n"
    write_file("saves/a", record)
    write_file("kept/a", record)
    typed = "save kept/a\nsave kept/../saves/a\nc1 -\nsave saves/../kept/a\nquit\n"
    expect story(output_of("--load saves/a", typed)).filter(line => is_about_saving(line)) == [
      "Can't save to kept/a: it already exists.",
      "Saving to kept/../saves/a.",
      "Can't save to saves/../kept/a: it already exists.",
    ]
    expect standings(output_of("--load kept/a", "quit\n")) == ["party 9, barges 11."]
    refusal = "wedding: Can't save to kept/../saves/a: it already exists.\n"
    expect run_command("--load saves/a --round 2 --save kept/../saves/a")
      == CommandResult { exit_code: 1, stderr: refusal }
    expect read_file("saves/a") == record + "C1 -\n"
    expect read_file("kept/a") == record
  })
}
