import ./fixtures { above, dawdle, endgame, island, left, right, span, spans }

test "only the side that swung moves" {
  start = endgame(spans(:rising, `B1\ A1|`), island(1, 0), above("A1"))
  expect start.turn() == :party

  first = dawdle(start, 1)
  expect (first.guests[0], first.barges[0], first.turn()) == (span("B1"), above("A1"), :barges)

  second = dawdle(first, 1)
  expect (second.guests[0], second.barges[0], second.round()) == (span("B1"), above("A2"), 2)
}

test "everyone on the side that swung moves, wherever the swing was" {
  guests = [island(0, 0), island(1, 0), island(4, 3), span("C2")]
  barges = [above("A3"), above("B4"), above("D1"), above("E2")]
  start = Game(spans(:falling, "A3| B4- D1| E2-"), guests, barges)
  expect dawdle(start, 1).guests == [span("A1"), span("B1"), span("D3"), island(3, 2)]
  expect dawdle(start, 2).barges == [above("A4"), :at_sea, above("D2"), above("E3")]
}

test "the bridge just swung is locked for one turn, and no other is" (reply: Swing) {
  swung = endgame(spans(:rising), island(0, 0), above("A1")).after(left("C3"))
  expect swung.allows(reply) == (reply.bridge.name() != "C3")
  expect dawdle(swung, 1).allows(left("C3"))
  expect dawdle(swung, 2).allows(right("C3"))
}

test "you may carry on with your last bridge, but not take the swing back" (next: Swing) {
  now = dawdle(endgame(spans(:rising), island(0, 0), above("A1")).after(left("C3")), 1)
  expect now.allows(next) == (next != right("C3") and next.bridge.name() != "F3")
}

test "a guest who is caught on a span rides it, and holds up the barge" {
  boarded = dawdle(endgame(spans(:rising, `B2\`), island(1, 1), above("B2")), 1)
  caught = boarded.after(right("B2"))
  expect (caught.guests[0], caught.barges[0]) == (span("B2"), above("B2"))
  expect dawdle(caught, 2).after(right("B2")).guests[0] == island(2, 1)
  expect dawdle(caught, 2).after(left("B2")).guests[0] == island(2, 2)
}

test "the party wins when the last guest reaches the church" (swing: Swing) {
  start = endgame(spans(:rising, "C2|"), span("C2"), above("A1"))
  expect start.ending() is none
  expect start.after(left("C2")).ending() == :reunited
  expect not start.after(left("C2")).allows(swing)
}

test "the barges win when the last one reaches the sea" (swing: Swing) {
  end = dawdle(endgame(spans(:rising), island(0, 0), above("A4")), 1).after(left("A4"))
  expect end.ending() == :all_at_sea
  expect not end.allows(swing)
}

test "one straggler keeps the game going, whichever it is" {
  var guests = [Place.island(town.church); 4], barges = [Berth.at_sea; 4]
  guests[each(0..4)] = span("C2")
  barges[each(0..4)] = above("A4")
  expect Game(spans(:rising), guests, barges).ending() is none
}

test "barges that reach the sea on the last swing beat the bell" {
  last_turn = dawdle(endgame(spans(:rising), island(0, 0), above("A4")), 39)
  expect last_turn.after(left("A4")).ending() == :all_at_sea
}

test "the bell rings after twenty rounds, and the shorter routes win" {
  (barge, ending) = each(("A2", Ending.bell(:party)), ("A3", :bell(none)), ("A4", :bell(:barges)))
  last_turn = dawdle(endgame(spans(:rising), island(2, 1), above(barge)), 39)
  expect last_turn.ending() is none
  expect dawdle(last_turn, 1).ending() == ending
  expect not dawdle(last_turn, 1).allows(left("A1"))
}

test "a rider who can't step off a street still holds up the barge at the bell" {
  // Two swings get the bride home, and only a third would let the barge through.
  end = dawdle(endgame(spans(:rising, `B4\`), span("B4"), above("B4")), 40)
  expect end.ending() == :bell(:party)
  expect (end.plain_total(:party), end.plain_total(:barges)) == (2, 3)
}

test "those who are in one place share one route" {
  guests = [island(2, 1), island(1, 0), island(2, 1), island(3, 2)]
  now = Game(spans(:rising), guests, [above("A1"), above("A1"), above("C4"), :at_sea])
  expect now.plain_total(:party) == 2 + 4
  expect now.plain_total(:barges) == 4 + 1
}
