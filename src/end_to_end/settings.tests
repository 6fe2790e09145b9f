// Changing the sides or the level during a game.
import server/scenarios { becomes_true, read_file, start_command, write_file }
import ../main { opening, output_of, story, with_game }

test "a friend sits down, the locks stay, and the saved game has both sides" with scenarios {
  with_game(() => {
    printed =
      output_of("--town 7 --save game.txt", "c2 -\nplay both\nc1 left\nc2 right\nhistory\nquit\n")
    expect story(printed)[9..] == [
      "Round 2 of 20. Your swing, Best Man?",
      "You now play both sides.",
      "Round 2 of 20. Your swing, Best Man?",
      "C1 was just swung, and is locked for this turn.",
      "Round 2 of 20. Your swing, Best Man?",
      "You can't take back your last swing, but C2 can swing on.",
      "Round 2 of 20. Your swing, Best Man?",
      "  Round 1, Best Man: C2 - (party 9, barges 11)",
      "  Round 1, Harbormaster: C1 - (party 9, barges 8)",
      "Round 2 of 20. Your swing, Best Man?",
      "The wedding is postponed. Goodbye!",
    ]
    expect printed.count("THE SEA") == 2
    expect read_file("game.txt") == opening("both") + "C2 -\nC1 -\n"

    expect story(output_of("--load game.txt", "a4 left\nf4 right\nquit\n")).last_items(5) == [
      "Round 2 of 20. Your swing, Harbormaster?",
      "The Harbormaster swings F4 to | (opening a channel).",
      "Swings still needed: party 9, barges 7.",
      "Round 3 of 20. Your swing, Best Man?",
      "The wedding is postponed. Goodbye!",
    ]
  })
}

test "when you give up the side whose turn it is, the computer swings at once" with scenarios {
  with_game(() => {
    expect story(output_of("--town 7", "play party\nPlay  BARGES\nc1 -\nquit\n")) == [
      "Swings still needed: party 8, barges 13.",
      "Round 1 of 20. Your swing, Best Man?",
      "You now play the Best Man.",
      "Round 1 of 20. Your swing, Best Man?",
      "You now play the Harbormaster.",
      `The Best Man swings C4 to \ (making a street).`,
      "The Bride steps onto A1.",
      "The Groom steps onto F2.",
      "The Piper steps onto D4.",
      "Swings still needed: party 8, barges 14.",
      "Round 1 of 20. Your swing, Harbormaster?",
      "The Harbormaster swings C1 to - (opening a channel).",
      "A barge sails through C1 as far as C2.",
      `The Best Man swings E3 to \ (making a street).`,
      "The Bride steps off A1 to the southeast.",
      "The Groom steps off F2 to the northwest.",
      "The Piper steps off D4 to the northwest.",
      "Swings still needed: party 8, barges 14.",
      "Round 2 of 20. Your swing, Harbormaster?",
      "The wedding is postponed. Goodbye!",
    ]
  })
}

test "the computer can be left to finish a puzzle, with a map each round" with scenarios {
  with_game(() => {
    puzzle = opening("party", "easy", town: 3, guests: "4,3 3,4 4,3 5,1", barges: "sea sea A2 F3")
    write_file("puzzle.txt", puzzle)
    printed = output_of("--load puzzle.txt", "level hard\nplay neither\n")
    expect printed.contains("Best Man?\nThe computer now plays both sides.\nThe Best Man swings")
    expect story(printed).filter(line => line.contains(" swings ")) == [
      "  No swings yet.",
      "The Best Man swings A3 to / (making a street).",
      "The Harbormaster swings A2 to | (opening a channel).",
      "The Best Man swings E1 to | (opening a channel).",
      "The Harbormaster swings A3 to | (opening a channel).",
      "The Best Man swings E1 to / (making a street).",
      "The Harbormaster swings F4 to - (opening a channel).",
      "The Best Man swings E2 to | (opening a channel).",
      "The Harbormaster swings A4 to | (opening a channel).",
    ]
    expect printed.ends_with("The Harbormaster wins!\n") and printed.count("THE SEA") == 5
    expect read_file("puzzle.txt") == puzzle
  })
}

test "the level can be changed again and again, and the last one counts" with scenarios {
  with_game(() => {
    printed = output_of("--town 7", "c2 -\nlevel hard\n  LEVEL   Easy \na4 left\nf4 right\nquit\n")
    expect story(printed)[8..] == [
      "Swings still needed: party 9, barges 8.",
      "Round 2 of 20. Your swing, Best Man?",
      "The computer's level is now hard.",
      "Round 2 of 20. Your swing, Best Man?",
      "The computer's level is now easy.",
      "Round 2 of 20. Your swing, Best Man?",
      "The Best Man swings A4 to | (opening a channel).",
      "The Bride steps off A1 to the southeast.",
      "The Groom steps off F2 to the northwest.",
      "The Piper steps off D4 to the northwest.",
      "The Harbormaster swings E2 to - (opening a channel).",
      "Swings still needed: party 9, barges 7.",
      "Round 3 of 20. Your swing, Best Man?",
      "The Best Man swings F4 to | (opening a channel).",
      "The Bride steps onto B2.",
      "The Groom steps onto E1.",
      "The Piper steps onto D3.",
      "The Harbormaster swings B1 to | (opening a channel).",
      "A barge sails through B1 as far as C3.",
      "Swings still needed: party 9, barges 6.",
      "Round 4 of 20. Your swing, Best Man?",
      "The wedding is postponed. Goodbye!",
    ]
    expect printed.count("THE SEA") == 4
  })
}

test "a setting that isn't understood gets advice, and changes nothing" with scenarios {
  with_game(() => {
    prompt = "Round 1 of 20. Your swing, Best Man?\n"
    advice = "Type play and then party, barges, both or neither.\n{prompt}".repeat(3)
      + "Type level and then easy, normal or hard.\n{prompt}".repeat(3)
    mistakes = "play\nplay groom\nplay both now\nlevel\nlevel 3\nlevel easy hard\n"
    expect output_of("--town 7 --save game", "{mistakes}c2 -\nquit\n")
      == output_of("--town 7", "c2 -\nquit\n").replace(prompt, prompt + advice)
    expect read_file("game") == opening("party") + "C2 -\nC1 -\n"
  })
}

test "a change of setting is saved at once, and holds even if that fails" with scenarios {
  with_game(() => {
    prompt = "Round 1 of 20. Your swing, Best Man?\n"
    run = start_command("--town 7 --save game")
    run.type_text("level easy\n")
    expect becomes_true(1s, () => run.stdout().ends_with("now easy.\n{prompt}"))
    expect read_file("game") == opening("party", "easy")

    scenarios.set_disk_fault(:full)
    run.type_text("level hard\n")
    refused = "now hard.\nCan't save to game: the disk is full.\n{prompt}"
    expect becomes_true(1s, () => run.stdout().ends_with(refused))
    expect read_file("game") == opening("party", "easy")

    // Naming the level that's in force saves too.
    scenarios.set_disk_fault(:ok)
    run.type_text("level hard\nquit\n")
    expect run.wait_for_exit(1s) == 0
    expect read_file("game") == opening("party", "hard")
  })
}

test "a game whose sides changed goes on the same once it's loaded" with scenarios {
  set_time_limit(120s)
  with_game(() => {
    // The computer has had fewer turns than the new sides would have given it, or more.
    (sides, earlier, later) = each(
      ("both", "c2 -\nc1 -\na4 l\nf4 r\nplay party\n", "a1 l\nf1 l\na3 l\nplay neither\n"),
      ("barges", "c1 -\na4 l\nplay both\nf4 r\nplay party\n", "a1 l\nf1 l\nplay neither\n"),
    )
    unbroken = output_of("--town 7 --play {sides} --level easy --save whole", earlier + later)
    _ = output_of("--town 7 --play {sides} --level easy --save part", earlier)
    _ = output_of("--load part --save part", later)
    expect unbroken.contains("The computer now plays both sides.")
    expect read_file("part") == read_file("whole")
  })
}
