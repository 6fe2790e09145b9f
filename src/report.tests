import ./fixtures { above, dawdle, endgame, island, left, right, span, spans }

fn told(now: Game, swing: Swing) -> List<Text> { turn(now, swing, now.after(swing)) }

test "guests who move together are named together" {
  guests = [span("C2"), span("C2"), island(0, 0), span("C2")]
  now = Game(spans(:falling, "C2|"), guests, [above("A1"); 4])
  expect told(now, left("C2")) == [
    `The Best Man swings C2 to \ (making a street).`,
    "The Bride, Groom and Piper ride around with it.",
    "The Bride, Groom and Piper step off C2 into the church!",
    "The Vicar steps onto A1.",
  ]
}

test "a guest is caught on a span, and steps off somewhere new" {
  boarded = dawdle(endgame(spans(:falling), island(1, 1), above("B2")), 1)
  expect told(boarded, right("B2")) == [
    "The Harbormaster swings B2 to | (opening a channel).",
    "The Bride rides around with it, so no barge may pass.",
  ]
  expect told(dawdle(boarded.after(right("B2")), 2), right("B2"))[2]
    == "The Bride steps off B2 to the northeast."
}

test "barges that sail together are counted together" {
  barges = [above("B3"), above("E1"), above("B3"), above("A1")]
  now = dawdle(Game(spans(:rising, "B4| E1-"), [island(0, 0); 4], barges), 1)
  expect told(now, right("B3")) == [
    "The Harbormaster swings B3 to - (opening a channel).",
    "2 barges sail through B3 and out to sea!",
    "A barge sails through E1 as far as E2.",
  ]
}

test "the routes add up to the standing" {
  guests = [island(2, 1), span("D2"), island(2, 1), island(3, 2)]
  now = Game(spans(:rising), guests, [:at_sea, above("C4"), above("A1"), above("A1")])
  expect routes(now) == [
    "Bride and Vicar: 2 swings",
    "Groom on D2: the way is clear",
    "Piper: in the church",
    "2 barges above A1: 4 swings",
    "1 barge above C4: 1 swing",
    "1 barge: at sea",
    "Swings still needed: party 2, barges 5.",
  ]
}

test "the verdict names the winner" (ending: Ending) {
  last_words = if ending.winner() is some(side) { "The {player(side)} wins!" } else { "a draw." }
  expect verdict(ending).ends_with(last_words)
}
