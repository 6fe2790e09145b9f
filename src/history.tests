import ./fixtures { above, endgame, island, left, right, span, spans }

// A game of this many swings, in which nobody gets anywhere.
fn dawdled(turns: Int) -> History {
  var played = History(endgame(spans(:rising), island(0, 0), above("A4")))
  for turn in 0..turns {
    played.add(right(if turn % 2 == 0 { "F4" } else { "F3" }))
  }

  played
}

test "going back to a round keeps the swings before it" {
  (turns, round, kept) = each((0, 1, 0), (1, 1, 0), (2, 2, 2), (3, 2, 2), (9, 3, 4), (40, 20, 38))
  expect dawdled(turns).before_round(round) == dawdled(kept)
}

test "a round that the game never came to is refused" {
  (turns, round) = each((0, 2), (1, 2), (3, 3), (40, 21), (4, 0), (4, -1))
  expect dawdled(turns).before_round(round) is none
  expect dawdled(turns).before_round(each(Int.min_value(), Int.max_value())) is none
}

test "the round of a win was reached, and the next wasn't" {
  var by_party = History(endgame(spans(:rising, "C2|"), span("C2"), above("A1")))
  by_party.add(left("C2"))
  var by_barges = dawdled(1)
  by_barges.add(left("A4"))

  won = each(by_party, by_barges)
  expect won.now().is_over()
  expect won.before_round(1) == History(won.positions[0])
  expect won.before_round(2) is none
}
