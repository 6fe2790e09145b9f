// Taking turns, looking around, and the computer's games.
import server/scenarios { read_file }
import ../computer { Level }
import ../main { drawn_game, opening, output_of, story, with_game }

test "two people take turns, and neither may undo the other's swing" with scenarios {
  with_game(() => {
    typed = "d1 left\nd1 right\nz9\nb1 |\r\nquit\nc1 l\n"
    expect story(output_of("--town 7 --play both", typed)) == [
      "Swings still needed: party 8, barges 13.",
      "Round 1 of 20. Your swing, Best Man?",
      "The Best Man swings D1 to | (opening a channel).",
      "The Bride steps onto A1.",
      "The Groom steps onto F2.",
      "The Piper steps onto D4.",
      "Swings still needed: party 8, barges 12.",
      "Round 1 of 20. Your swing, Harbormaster?",
      "D1 was just swung, and is locked for this turn.",
      "Round 1 of 20. Your swing, Harbormaster?",
      "Type a bridge from A1 to F4 and a way to swing it, such as C2 left, or help.",
      "Round 1 of 20. Your swing, Harbormaster?",
      "The Harbormaster swings B1 to | (opening a channel).",
      "A barge sails through B1 as far as B2.",
      "A barge sails through D1 as far as D2.",
      "Swings still needed: party 8, barges 11.",
      "Round 2 of 20. Your swing, Best Man?",
      "The wedding is postponed. Goodbye!",
    ]
  })
}

test "the computer takes the side that you don't" with scenarios {
  with_game(() => {
    as_party = story(output_of("--town 7", "f1 l\n"))
    expect as_party[1] == "Round 1 of 20. Your swing, Best Man?"
    expect as_party.count(line => line.starts_with("The Harbormaster swings")) == 1
    expect as_party.has("Round 2 of 20. Your swing, Best Man?")

    as_barges = output_of("--town 7 --play barges")
    expect as_barges.count("The Best Man swings") == 1
    expect as_barges.ends_with("Your swing, Harbormaster?\nThe wedding is postponed. Goodbye!\n")
  })
}

test "the bell ends the game after forty swings, however many more are typed" with scenarios {
  with_game(() => {
    lines = story(output_of("--town 7 --play both", "b1 l\nf1 l\n".repeat(30)))
    expect lines.count(line => line.contains(" swings ")) == 40
    expect lines[lines.size - 1].starts_with("DONG!")
  })
}

test "looking around costs no turn, and doesn't change the computer's reply" with scenarios {
  with_game(() => {
    prompt = "Round 1 of 20. Your swing, Best Man?\n"
    curious = output_of("--town 7 --level easy", "help\nroutes\nmap\nhint\ntry f1 r\na4 -\n")
    plain = output_of("--town 7 --level easy", "a4 -\n")
    [opening, help, routes, map, hint, preview, rest] =
      curious.split_text(prompt).list() else panic("expected a prompt for each command")

    expect help.starts_with("THE AIM\n")
    expect routes.starts_with("  Bride: 2 swings\n")
    expect map.contains("THE SEA") and opening.ends_with(map)
    expect hint == "The old bridge keeper would swing C4 \\\n"
    expect preview.starts_with("If you do that:\n  The Best Man swings F1 to -")
    expect plain == opening + prompt + rest
  })
}

test "history lists each swing, with the standing after it" with scenarios {
  with_game(() => {
    printed =
      output_of("--town 7 --play both", "history\nc2 left\ntry a1 l\nc2 left\nc1 -\nhistory\n")
    expect printed.contains("Best Man?\n  No swings yet.\nRound 1 of 20. Your swing, Best Man?\n")
    expect printed.lines().last_items(5) == [
      "Round 2 of 20. Your swing, Best Man?",
      "  Round 1, Best Man: C2 - (party 9, barges 11)",
      "  Round 1, Harbormaster: C1 - (party 9, barges 8)",
      "Round 2 of 20. Your swing, Best Man?",
      "The wedding is postponed. Goodbye!",
    ]
  })
}

test "the computer plays itself to the end, the same way each time" with scenarios {
  with_game(() => {
    watched = output_of("--town 7 --play neither")
    expect watched.ends_with("It's a draw.\n") and not watched.contains("Your swing")
    expect watched == output_of("--town 7 --play neither")
  })
}

test "each level plays a game of its own, and the usual level is normal" with scenarios {
  set_time_limit(120s)
  with_game(() => {
    games = Level.all.map(level => output_of("--town 7 --play neither --level {level.name}"))
    expect Set.of(games).size == 3
    expect output_of("--town 7 --play neither") == games[Int(Level.normal)]
  })
}

test "a town's number keeps giving the same game" with scenarios {
  with_game(() => {
    _ = output_of("--town 7 --play neither --save game")
    expect read_file("game") == opening("neither") + drawn_game()
  })
}
