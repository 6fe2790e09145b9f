import ./fixtures { above, dawdle, endgame, island, left, spans }

// A barge above A1, and an open lane to the sea. If it sails straight on, it needs two swings.
fn beside_a_lane(listed: Str, bride: Place = island(6, 0)) -> Game {
  endgame(spans(:rising, "C1| C2| C3| C4| {listed}"), bride, above("A1"))
}

// The plain count, and the one that's shown.
fn barge_counts(now: Game) -> (Int, Int) { (now.swings_needed(:barges), total(now, :barges)) }

test "a barge that's about to sail can't wait for the locked bridge, but a stopped one can" {
  expect barge_counts(dawdle(beside_a_lane("A1|"), 1)) == (1, 1)
  expect barge_counts(beside_a_lane("A1| B1|").after(left("B1"))) == (1, 2)
  expect barge_counts(beside_a_lane("A1| B1|").after(left("A1"))) == (1, 1)
}

test "nor can it wait for a guest to step off" {
  expect barge_counts(dawdle(beside_a_lane(`A1| B1\`, bride: island(1, 0)), 1)) == (1, 2)
}

test "a barge's count allows for the last swing of all, but not for one after the end" {
  far_lane = endgame(spans(:rising, "D1| D2| D3| D4|"), island(0, 0), above("A1"))
  expect barge_counts(dawdle(far_lane, 38).after(left("A1"))) == (2, 3)

  reunited = beside_a_lane("A1| B1|", bride: fixtures.span("D2")).after(left("B1"))
  expect reunited.is_over() and barge_counts(reunited) == (1, 1)
}
