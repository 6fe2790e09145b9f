// Taking turns, looking around, and the computer's games.
import server/scenarios { read_file, write_file }
import ../computer { Level }
import ../main { drawn_game, opening, output_of, story, with_game }

const help_text: Str = embed "../help.txt"
const readme: Str = embed "../../README.md"

test "the example in README.md runs as shown" with scenarios {
  with_game(() => {
    (_, some(rest)) = readme.cut_text("$ tmp/main ") else panic("README.md has no example")
    lines = rest.cut_text("```").0.lines()

    // The line after each prompt is the player's.
    var typed = "", printed = ""
    for at in 1..lines.size {
      line = "{lines[at]}\n"
      if lines[at - 1].starts_with("Round") { typed += line } else { printed += line }
    }

    expect output_of(lines[0], typed) == printed
  })
}

test "two people take turns, and neither may undo the other's swing" with scenarios {
  with_game(() => {
    typed = "d1 left\nd1 right\nz9\nb1 |\r\nquit\nc1 l\n"
    expect story(output_of("--town 7 --play both", typed)) == [
      "Swings still needed: party 8, barges 13.",
      "Round 1 of 20. Your swing, Best Man?",
      "The Best Man swings D1 to | (opening a channel).",
      "The Bride steps onto A1.",
      "The Groom steps onto F2.",
      "The Piper steps onto D4.",
      "Swings still needed: party 8, barges 12.",
      "Round 1 of 20. Your swing, Harbormaster?",
      "D1 was just swung, and is locked for this turn.",
      "Round 1 of 20. Your swing, Harbormaster?",
      "Type a bridge from A1 to F4 and a way to swing it, such as C2 left, or help.",
      "Round 1 of 20. Your swing, Harbormaster?",
      "The Harbormaster swings B1 to | (opening a channel).",
      "A barge sails through B1 as far as B2.",
      "A barge sails through D1 as far as D2.",
      "Swings still needed: party 8, barges 11.",
      "Round 2 of 20. Your swing, Best Man?",
      "The wedding is postponed. Goodbye!",
    ]
  })
}

test "a swing that can't be made gets advice, with just the ways that are allowed" with scenarios {
  with_game(() => {
    typed = "c2 /\nc2l\nc2 |\nC1 LEFT\nc2\ntry c2 |\nquit\n"
    expect story(output_of("--town 7 --play both", typed)) == [
      "Swings still needed: party 8, barges 13.",
      "Round 1 of 20. Your swing, Best Man?",
      `C2 lies \ now. It can swing left to - or right to |`,
      "Round 1 of 20. Your swing, Best Man?",
      "The Best Man swings C2 to - (opening a channel).",
      "The Bride steps onto A1.",
      "The Groom steps onto F2.",
      "The Piper steps onto D4.",
      "Swings still needed: party 9, barges 11.",
      "Round 1 of 20. Your swing, Harbormaster?",
      "C2 was just swung, and is locked for this turn.",
      "Round 1 of 20. Your swing, Harbormaster?",
      "The Harbormaster swings C1 to - (opening a channel).",
      "A barge sails through C1 as far as C3.",
      "Swings still needed: party 9, barges 8.",
      "Round 2 of 20. Your swing, Best Man?",
      "C2 lies - now. It can swing left to /",
      "Round 2 of 20. Your swing, Best Man?",
      "C2 lies - now. It can swing left to /",
      "Round 2 of 20. Your swing, Best Man?",
      "The wedding is postponed. Goodbye!",
    ]
  })
}

test "unknown lines get advice, and a tab may follow play or level, but not save or try"
    with scenarios {
  with_game(() => {
    unknown = "g1 left\n\nsave\ntry\nhint please\nsave\tgame.txt\ntry\tc2 left\n"
    known = "PLAY\tBoth\n  level\t hard \nSAVE  My Game \nquit\n"
    prompt = "Round 1 of 20. Your swing, Best Man?\n"
    advice = "Type a bridge from A1 to F4 and a way to swing it, such as C2 left, or help.\n"
    answers = (advice + prompt).repeat(7)
      + "You now play both sides.\n{prompt}"
      + "The computer's level is now hard.\n{prompt}"
      + "Saving to My Game.\n{prompt}"
    expect output_of("--town 7 --play both", unknown + known)
      == output_of("--town 7 --play both").replace(prompt, prompt + answers)
    expect read_file("My Game") == opening("both", "hard") and read_file("game.txt") is none
  })
}

test "barges that share a place sail together, and share a route" with scenarios {
  with_game(() => {
    bridges = `\/\/\/ /|\//\ -|//|- /-|\/\`
    write_file("fleet", opening("both", bridges: bridges, barges: "B1 D1 B1 B1"))
    printed = output_of("--load fleet", "f4 left\nb1 left\nroutes\nquit\n")
    expect story(printed)[7..] == [
      "Swings still needed: party 8, barges 4.",
      "Round 1 of 20. Your swing, Harbormaster?",
      "The Harbormaster swings B1 to | (opening a channel).",
      "3 barges sail through B1 and out to sea!",
      "Swings still needed: party 9, barges 2.",
      "Round 2 of 20. Your swing, Best Man?",
      "  Bride on A1: 3 swings",
      "  Groom on F2: 2 swings",
      "  Vicar: 2 swings",
      "  Piper on D4: 2 swings",
      "  1 barge above D1: 2 swings",
      "  3 barges: at sea",
      "  Swings still needed: party 9, barges 2.",
      "Round 2 of 20. Your swing, Best Man?",
      "The wedding is postponed. Goodbye!",
    ]
    expect printed.count(" THE SEA [3] ") == 1
  })
}

test "the computer takes the side that you don't" with scenarios {
  with_game(() => {
    as_party = story(output_of("--town 7", "f1 l\n"))
    expect as_party[1] == "Round 1 of 20. Your swing, Best Man?"
    expect as_party.count(line => line.starts_with("The Harbormaster swings")) == 1
    expect as_party.has("Round 2 of 20. Your swing, Best Man?")

    as_barges = output_of("--town 7 --play barges")
    expect as_barges.count("The Best Man swings") == 1
    expect as_barges.ends_with("Your swing, Harbormaster?\nThe wedding is postponed. Goodbye!\n")
  })
}

test "the bell ends the game after forty swings, however many more are typed" with scenarios {
  with_game(() => {
    lines = story(output_of("--town 7 --play both", "b1 l\nf1 l\n".repeat(30)))
    expect lines.count(line => line.contains(" swings ")) == 40
    expect lines[lines.size - 1].starts_with("DONG!")
  })
}

test "looking around costs no turn, and doesn't change the computer's reply" with scenarios {
  with_game(() => {
    prompt = "Round 1 of 20. Your swing, Best Man?\n"
    curious = output_of("--town 7 --level easy", "help\nroutes\nmap\nhint\ntry f1 r\na4 -\n")
    plain = output_of("--town 7 --level easy", "a4 -\n")
    [opening, help, routes, map, hint, preview, rest] =
      curious.split_text(prompt).list() else panic("expected a prompt for each command")

    expect help.starts_with("THE AIM\n")
    expect routes.starts_with("  Bride: 2 swings\n")
    expect map.contains("THE SEA") and opening.ends_with(map)
    expect hint == "The old bridge keeper would swing C4 \\\n"
    expect preview.starts_with("If you do that:\n  The Best Man swings F1 to -")
    expect plain == opening + prompt + rest
  })
}

test "a hint can be typed back, and map draws the turn's map again" with scenarios {
  with_game(() => {
    printed = output_of("--town 7 --play both", "hint\nc4\\\nMAP\nq\n")
    expect story(printed)[2..5] == [
      `The old bridge keeper would swing C4 \`,
      "Round 1 of 20. Your swing, Best Man?",
      `The Best Man swings C4 to \ (making a street).`,
    ]

    [swung, map, farewell] = printed.split_text("Round 1 of 20. Your swing, Harbormaster?\n").list()
      else panic("expected two prompts for the Harbormaster")
    expect swung.ends_with("The Piper steps onto D4.\n{map}")
    expect map.contains("THE SEA") and map.ends_with("party 8, barges 14.\n")
    expect farewell == "The wedding is postponed. Goodbye!\n"
  })
}

test "a question mark prints the whole help" with scenarios {
  with_game(() => {
    prompt = "Round 1 of 20. Your swing, Best Man?\n"
    expect output_of("--town 7 --play both", "?\nquit\n")
      == output_of("--town 7 --play both").replace(prompt, "{prompt}{help_text}\n{prompt}")
  })
}

test "history lists each swing, with the standing after it" with scenarios {
  with_game(() => {
    printed =
      output_of("--town 7 --play both", "history\nc2 left\ntry a1 l\nc2 left\nc1 -\nhistory\n")
    expect printed.contains("Best Man?\n  No swings yet.\nRound 1 of 20. Your swing, Best Man?\n")
    expect printed.lines().last_items(5) == [
      "Round 2 of 20. Your swing, Best Man?",
      "  Round 1, Best Man: C2 - (party 9, barges 11)",
      "  Round 1, Harbormaster: C1 - (party 9, barges 8)",
      "Round 2 of 20. Your swing, Best Man?",
      "The wedding is postponed. Goodbye!",
    ]
  })
}

test "the computer plays itself to the end, the same way each time" with scenarios {
  with_game(() => {
    watched = output_of("--town 7 --play neither")
    expect watched.ends_with("It's a draw.\n") and not watched.contains("Your swing")
    expect watched == output_of("--town 7 --play neither")
  })
}

test "each level plays a game of its own, and the usual level is normal" with scenarios {
  set_time_limit(120s)
  with_game(() => {
    games = Level.all.map(level => output_of("--town 7 --play neither --level {level.name}"))
    expect Set.of(games).size == 3
    expect output_of("--town 7 --play neither") == games[Int(Level.normal)]
  })
}

test "a town's number keeps giving the same game" with scenarios {
  with_game(() => {
    _ = output_of("--town 7 --play neither --save game")
    expect read_file("game") == opening("neither") + drawn_game()
  })
}
