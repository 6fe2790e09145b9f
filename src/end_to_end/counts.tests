// The counts as players see them, in the standing, `routes`, `try` and `history`.
import server/scenarios { read_file, write_file }
import ../main { opening, output_of, standings, with_game }

test "a guest's count doesn't rely on the locked bridge" with scenarios {
  set_time_limit(120s)
  with_game(() => {
    typed = "E3 /\nE2 |\nA3 |\nC3 |\nC4 \\\ntry A3 \\\nA3 \\\nroutes\nhistory\nquit\n"
    printed = output_of("--town 91 --play both", typed)
    expect printed.contains("  Piper on A3: 5 swings\n")
    expect printed.contains("rides around with it.\n  Swings still needed: party 12, barges 11.\n")
    expect printed.contains("  Round 3, Harbormaster: A3 \\ (party 12, barges 11)\n")
    expect standings(printed).last() == "party 12, barges 11."
  })
}

test "a guest's count doesn't rely on taking back a swing, whoever's turn it is" with scenarios {
  with_game(() => {
    puzzle = opening(
      "both",
      town: 1,
      bridges: `|/\/\| /\//// //|-\/ -|-//|`,
      guests: "A2 4,3 4,3 4,3",
      barges: "B1 sea sea sea",
    )
    write_file("game", puzzle)
    printed = output_of("--load game", "B2 -\nroutes\nF4 /\nroutes\nquit\n")
    expect printed.count("  Bride: 4 swings\n") == 2
    expect standings(printed) == ["party 2, barges 3.", "party 4, barges 2.", "party 4, barges 2."]
  })
}

test "once the Best Man has no swing left, nothing is barred in a guest's count" with scenarios {
  with_game(() => {
    swings = "F1 r\nF4 r\n".repeat(18) + "F1 r\nA2 /\n"
    puzzle = opening(
      "both",
      town: 1,
      bridges: `|/\/\| |\//// //|-\/ -|-//|`,
      guests: "A2 4,3 4,3 4,3",
      barges: "B1 sea sea sea",
    )
    write_file("game", puzzle + swings)
    printed = output_of("--load game", "B2 -\nroutes\nquit\n")
    expect printed.contains("  Bride: 3 swings\n")
    expect standings(printed) == ["party 2, barges 3.", "party 3, barges 2."]
  })
}

test "a barge's count allows for its sailing before the way is clear" with scenarios {
  set_time_limit(120s)
  with_game(() => {
    typed = "D1 |\nF3 |\ntry B1 -\nB1 -\nroutes\nF4 left\nhistory\nquit\n"
    printed = output_of("--town 765 --play both", typed)
    expect printed.contains("  1 barge above B1: 3 swings\n")
    expect printed.contains("to the northeast.\n  Swings still needed: party 9, barges 8.\n")
    expect printed.contains("  Round 2, Best Man: B1 - (party 9, barges 8)\n")
    expect standings(printed).last_items(2) == ["party 9, barges 8.", "party 9, barges 11."]
  })
}

test "a lock doesn't count at the bell" with scenarios {
  with_game(() => {
    swings = "F1 r\nF4 r\n".repeat(19) + "F1 r\n"
    puzzle = opening(
      "both",
      town: 1,
      bridges: `\//\/\ |/\-|\ |\|\/- //\/|/`,
      guests: "A3 4,3 4,3 4,3",
      barges: "A1 sea sea sea",
    )
    write_file("game", puzzle + swings)
    printed = output_of("--load game", "try A3 \\\nA3 \\\n")
    verdict = "DONG! The bell rings with the party ahead. The Best Man wins!\n"
    expect printed.contains("  Swings still needed: party 2, barges 3.\n  {verdict}")
    expect printed.ends_with("\nSwings still needed: party 2, barges 3.\n{verdict}")
  })
}

test "a lock that raises the count doesn't change the computer's play" with scenarios {
  set_time_limit(120s)
  with_game(() => {
    printed = output_of("--town 20 --play neither --save game")
    rows = [
      `C3 /, E1 |, E2 \, E3 |, E4 \, C3 |, C4 /, B1 -, D2 |, B3 |, B2 /, D2 \, C3 /`,
      `B4 |, D2 |, C1 -, B3 \, D2 \, B4 \, D1 -, D2 -, E2 -, D2 /, B2 -, A1 |`,
    ]
    saved = read_file("game") else panic("the game wasn't saved")
    expect saved.lines()[6..].join(", ") == rows.join(", ")
    expect standings(printed)[..3]
      == ["party 6, barges 9.", "party 5, barges 9.", "party 5, barges 8."]
    expect printed.ends_with("The party is together at last. The Best Man wins!\n")
  })
}
