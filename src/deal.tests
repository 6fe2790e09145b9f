import ./computer { Level }

fn numbered_town(seed: Int) -> Game {
  var rng = random.new(seed)
  even_town(edit rng)
}

test "guests start apart and away from the church, and barges behind shut bridges" (seed: Int) {
  var rng = random.new(seed)
  start = random_town(edit rng)
  for place in start.guests {
    expect start.guests.count(other => other == place) == 1
    expect place is :island(_) and place.steps_to_church() >= 4
    expect place is :island(island) and (island.column is 0 | 6 or island.row is 0 | 4)
  }

  for berth in start.barges {
    expect start.barges.count(other => other == berth) == 1
    expect berth is :above(bridge) and bridge.row == 0 and start.spans.heading(bridge).is_street
  }
}

test "a seed always gives the same town, and another gives another" {
  expect numbered_town(1) == numbered_town(1)
  expect numbered_town(1) != numbered_town(2)
}

fn normal_beats_easy(start: Game, side: game.Side) -> Bool {
  var now = start, rng = random.new(0)
  while not now.is_over() {
    level: Level = if now.turn() == side { :normal } else { :easy }
    now = now.after(computer.choose(now, level, edit rng))
  }

  now.ending()?.winner() == side
}

// Over 500 towns, normal beats easy in 82% of games as the party, and 97% as the barges. This is a
// small sample, and a change to the rules draws another.
test "the better player usually wins, on either side" {
  set_time_limit(300s)
  towns = List.filled_by(24, seed => numbered_town(seed))
  for side in game.Side.all {
    expect towns.count(start => normal_beats_easy(start, side)) >= 18
  }
}
