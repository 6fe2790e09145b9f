// Carrying on from a record, by --load and --round.
import server/scenarios { read_file, run_command, write_file }
import ../main { drawn_game, expect_refused, opening, output_of, story, west_to_east, with_game }

// All that a loaded game prints once it has listed its swings.
fn after_history(printed: Str) -> Text {
  lines = printed.lines()
  last = lines.find_last_where(line => line.starts_with("  Round")) else panic("no history")
  lines[last + 1..].join("\n") + "\n"
}

test "a loaded game shows its history, keeps its locks, and can be saved over" with scenarios {
  with_game(() => {
    unbroken = output_of("--town 7 --play both --save 'My Game.txt'", "c2 -\nc1 -\n")
    loaded = output_of("--load 'My Game.txt' --save 'My Game.txt'", "c1 right\nc2 \\\nc2 /\nquit\n")
    expect loaded.lines()[..4] == unbroken.lines()[..4]
    expect story(loaded) == [
      "  Round 1, Best Man: C2 - (party 9, barges 11)",
      "  Round 1, Harbormaster: C1 - (party 9, barges 8)",
      "Swings still needed: party 9, barges 8.",
      "Round 2 of 20. Your swing, Best Man?",
      "C1 was just swung, and is locked for this turn.",
      "Round 2 of 20. Your swing, Best Man?",
      "You can't take back your last swing, but C2 can swing on.",
      "Round 2 of 20. Your swing, Best Man?",
      "The Best Man swings C2 to / (making a street).",
      "The Bride steps off A1 to the southeast.",
      "The Groom steps off F2 to the northwest.",
      "The Piper steps off D4 to the northwest.",
      "Swings still needed: party 8, barges 10.",
      "Round 2 of 20. Your swing, Harbormaster?",
      "The wedding is postponed. Goodbye!",
    ]
    expect read_file("My Game.txt") == opening("both") + "C2 -\nC1 -\nC2 /\n"
  })
}

test "loading alone writes nothing, and save then writes the settings in force" with scenarios {
  with_game(() => {
    write_file("game", "# Mine\n" + opening("party"))
    expect output_of("--load game --play both", "c2 -\n").contains("rules.\n  No swings yet.\n")
    expect read_file("game") == "# Mine\n" + opening("party")

    _ = output_of("--load game --play both --level easy", "c2 -\nsave ./game\n")
    expect read_file("game") == "# Mine\n" + opening("both", "easy") + "C2 -\n"
  })
}

test "a finished game shows its history, its last map and its verdict" with scenarios {
  with_game(() => {
    write_file("game", opening("neither", barges: west_to_east) + drawn_game())
    loaded = output_of("--load game")
    expect story(loaded)[38..] == [
      `  Round 20, Best Man: D3 \ (party 1, barges 2)`,
      "  Round 20, Harbormaster: E3 | (party 1, barges 1)",
      "Swings still needed: party 1, barges 1.",
      "DONG! The bell rings with both sides level. It's a draw.",
    ]
    expect loaded.count("THE SEA") == 1
    expect output_of("--town 7 --play neither").ends_with(after_history(loaded))
  })
}

test "a puzzle's opening counts, whatever its town would deal" with scenarios {
  with_game(() => {
    write_file(
      "puzzle.txt",
      """
        # The Best Man wins with his next swing.
        Town 7
        play party
        level  easy

        bridges ////// ////// ////// //////
        guests 4,3 4,3 c2 c2
        barges sea c2 SEA f4

        c2r
        F4 left
        """,
    )
    expect story(output_of("--load puzzle.txt --play barges")) == [
      "  Round 1, Best Man: C2 - (party 1, barges 5)",
      "  Round 1, Harbormaster: F4 | (party 1, barges 4)",
      `The Best Man swings C2 to \ (making a street).`,
      "The Vicar and Piper ride around with it.",
      "The Vicar and Piper step off C2 into the church!",
      "Swings still needed: party 0, barges 3.",
      "The party is together at last. The Best Man wins!",
    ]
  })
}

test "in a loaded game, the computer's replies carry on as they would have" with scenarios {
  with_game(() => {
    write_file("game", opening("party", "easy", barges: west_to_east) + "C4 \\\nE4 -\nB4 /\n")
    later = "F3 /\nE3 \\\nA3 /\n"
    loaded = output_of("--load game", later)
    expect story(loaded).filter(line => line.starts_with("The Harbormaster")) == [
      "The Harbormaster swings E2 to | (opening a channel).",
      "The Harbormaster swings C1 to | (opening a channel).",
      "The Harbormaster swings C4 to | (opening a channel).",
      "The Harbormaster swings D2 to - (opening a channel).",
    ]
    expect output_of("--town 7 --level easy", "C4 \\\nB4 /\n{later}")
      .ends_with(after_history(loaded))
  })
}

test "a game goes on the same from any swing, with the settings that override its record"
    with scenarios {
  set_time_limit(120s)
  with_game(() => {
    unbroken = output_of("--town 7 --play neither --level easy --save whole")
    whole = read_file("whole") else panic("the game wasn't saved")
    swings = whole.lines()[6..]
    for kept in [1, 2, 9, swings.size - 1] {
      write_file("part", opening("both", "hard") + swings[..kept].join("\n"))
      loaded = output_of("--load part --play neither --level easy --save part")
      expect unbroken.ends_with(after_history(loaded))
      expect read_file("part") == whole
    }
  })
}

test "a missing or bad record stops the program before it prints or saves anything" with scenarios {
  with_game(() => {
    expect_refused("", "no such file or folder.")
    write_file("game", opening("both", barges: "sea sea sea sea"))
    expect_refused("", "line 6: The barges are already at sea.")
  })
}

test "a record can't change a setting among its swings" with scenarios {
  with_game(() => {
    write_file("game", opening("both") + "C2 -\nlevel easy\nC1 -\n")
    expect_refused("", "line 8: Expected a swing, such as C2 left.")
  })
}

test "--round goes back, and the file that it came from can't be saved over" with scenarios {
  with_game(() => {
    whole = opening("both") + "C2 -\nC1 -\nC2 /\n"
    write_file("My Game.txt", whole)
    typed = "save My Game.txt\nhistory\nsave retry\nquit\n"
    expect story(output_of("--load 'My Game.txt' --round 2", typed)) == [
      "  Round 1, Best Man: C2 - (party 9, barges 11)",
      "  Round 1, Harbormaster: C1 - (party 9, barges 8)",
      "Swings still needed: party 9, barges 8.",
      "Round 2 of 20. Your swing, Best Man?",
      "Can't save to My Game.txt: it already exists.",
      "Round 2 of 20. Your swing, Best Man?",
      "  Round 1, Best Man: C2 - (party 9, barges 11)",
      "  Round 1, Harbormaster: C1 - (party 9, barges 8)",
      "Round 2 of 20. Your swing, Best Man?",
      "Saving to retry.",
      "Round 2 of 20. Your swing, Best Man?",
      "The wedding is postponed. Goodbye!",
    ]
    expect run_command("--load 'My Game.txt' --round 2 --save './My Game.txt'").exit_code == 1
    expect read_file("My Game.txt") == whole
    expect read_file("retry") == opening("both") + "C2 -\nC1 -\n"
  })
}

test "the computer plays the same game again from an earlier round" with scenarios {
  with_game(() => {
    whole = opening("neither") + drawn_game()
    write_file("game", whole)
    _ = output_of("--load game --round {each(1, 12, 20)} --save again")
    expect read_file("again") == whole
  })
}

test "--round needs a round that was reached, in a record that's good to the end" with scenarios {
  with_game(() => {
    write_file("game", opening("both", barges: west_to_east) + "C2 -\nC1 -\n")
    for round in [0, 3] {
      expect_refused("--round {round}", "the game didn't reach round {round}.")
    }

    swings = "C2 -\nC1 -\n# The Best Man thinks again.\nC2 \\\n"
    write_file("game", opening("both", barges: west_to_east) + swings)
    expect_refused(
      "--round 1",
      "line 10: You can't take back your last swing, but C2 can swing on.",
    )
  })
}
