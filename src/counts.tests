import random { Rng }
import ./fixtures { above, dawdle, endgame, island, left, random_spans, spans }
import ./report
import ./town { Column, Corner, Spin }

// A barge above A1, and an open lane to the sea. If it sails straight on, it needs two swings.
fn beside_a_lane(listed: Str, bride: Place = island(6, 0)) -> Game {
  endgame(spans(:rising, "C1| C2| C3| C4| {listed}"), bride, above("A1"))
}

// The plain count, and the one that's shown.
fn barge_counts(now: Game) -> (Int, Int) { (now.plain_total(:barges), shown_total(now, :barges)) }

test "a barge that's about to sail can't wait for the locked bridge, but a stopped one can" {
  expect barge_counts(dawdle(beside_a_lane("A1|"), 1)) == (1, 1)
  expect barge_counts(beside_a_lane("A1| B1|").after(left("B1"))) == (1, 2)
  expect barge_counts(beside_a_lane("A1| B1|").after(left("A1"))) == (1, 1)
}

test "a barge that's about to sail can't wait for a guest to step off" {
  expect barge_counts(dawdle(beside_a_lane(`A1| B1\`, bride: island(1, 0)), 1)) == (1, 2)
}

test "a barge's count allows for the last swing of all, but not for one after the end" {
  far_lane = endgame(spans(:rising, "D1| D2| D3| D4|"), island(0, 0), above("A1"))
  expect barge_counts(dawdle(far_lane, 38).after(left("A1"))) == (2, 3)

  reunited = beside_a_lane("A1| B1|", bride: fixtures.span("D2")).after(left("B1"))
  expect reunited.is_over() and barge_counts(reunited) == (1, 1)
}

// The tests below check what players are shown against slow models, which call nothing in
// counts.stet, so that a slip there can't change both.

// Makes one of the allowed swings of these bridges.
fn random_swing(now: Game, bridges: [Bridge], edit rng: Rng) -> Game {
  swings = bridges.flat_map(bridge => Spin.all.map(spin => Swing { bridge, spin }))
  now.after(rng.choice(swings.filter(swing => now.allows(swing))) else panic("none is allowed"))
}

// How a line of `routes` ends.
fn in_words(count: Int) -> Text {
  match count {
    0 => ": the way is clear"
    1 => ": 1 swing"
    else => ": {count} swings"
  }
}

// A swing that only passes the time. It's made in the `idle` column, on the far side of town from
// the Bride.
fn idle_swing(now: Game, idle: Column) -> Game {
  swings = town.bridges
    .filter(bridge => bridge.column == idle and bridge.row > 0)
    .map(bridge => Swing { bridge, spin: :right })
  now.after(swings.first_where(swing => now.allows(swing)) else panic("only two are barred"))
}

// A slow model of a guest's count: whether allowed play gets the Bride home in this many swings, if
// the Harbormaster stays away. It plays the game itself, so it obeys every lock.
fn can_get_home(now: Game, idle: Column, swings: Int, has_waited: Bool = false) -> Bool {
  bride = now.place_of(:bride)
  if bride.is_church() { return swings >= 0 }

  // No play beats the plain count, as streets.tests shows.
  if swings < streets.plain_count(now.spans, bride) { return false }

  later = idle_swing(now, idle)
  if now.turn() is :barges { return can_get_home(later, idle, swings, has_waited) }

  // Standing still for one turn frees every bridge, so a second gains nothing.
  is_waiting = later.place_of(:bride) == bride
  if not (is_waiting and has_waited) and can_get_home(later, idle, swings, is_waiting) {
    return true
  }

  town.bridges.filter(bridge => bridge.column != idle).any(bridge => Spin.all.any(spin => {
    swing = Swing { bridge, spin }
    now.allows(swing) and can_get_home(now.after(swing), idle, swings - 1)
  }))
}

test "a guest's count is exactly the fewest swings that allowed play needs" {
  set_time_limit(120s)
  var rng = random.new(each(0..20))
  for start in town.bridges {
    idle: Column = if start.column < 3 { 5 } else { 0 }
    var layout = random_spans(edit rng)
    layout.set(Bridge { column: idle, row: 0 }, :rising)
    corner = rng.choice(Corner.all) else panic("a bridge has corners")
    bride: Place = if rng.chance(0.5) { :span(start) } else { :island(start.island_at(corner)) }

    // Both sides swing the bridges around her, so that the barred ones are often on her way.
    nearby = town.bridges.filter(bridge => {
      (bridge.column - start.column).abs() <= 1 and (bridge.row - start.row).abs() <= 1
    })

    var now = endgame(layout, bride, :above(Bridge { column: idle, row: 0 }))
    while not now.is_over() and now.swings_made < 6 {
      var fewest = 0
      while not can_get_home(now, idle, fewest) { fewest += 1 }
      expect report.routes(now)[0].ends_with(in_words(fewest))
      expect report.standing(now).contains("party {fewest},")
      now = random_swing(now, nearby, edit rng)
    }
  }
}

// The Harbormaster's next swings: those allowed now, or after some swing of the Best Man's.
fn harbormaster_swings(now: Game) -> List<Swing> {
  if now.turn() is :barges { return game.all_swings.filter(swing => now.allows(swing)) }
  turns = game.all_swings.filter(swing => now.allows(swing)).map(swing => now.after(swing))
  game.all_swings.filter(swing => turns.any(turn => turn.allows(swing)))
}

// A slow model of a barge's count with no riders, in which it really sails after every turn.
fn can_get_to_sea(layout: Spans, from: Berth, allowed: [Swing], swings: Int) -> Bool {
  if from is :at_sea { return swings >= 0 }

  // No play beats the plain count, as channels.tests shows.
  if swings < Chart(layout, []).plain_count(from) { return false }

  // A turn that only passes the time lets it sail, and frees every bridge.
  drifted = channels.sail(layout, [], from)
  is_changed = drifted != from or allowed != game.all_swings
  if is_changed and can_get_to_sea(layout, drifted, game.all_swings, swings) { return true }

  allowed.any(swing => {
    var turned = layout
    turned.set(swing.bridge, layout.heading(swing.bridge).turned(swing.spin))
    onward = game.all_swings.filter(next => next.bridge != swing.bridge or next == swing)
    can_get_to_sea(turned, channels.sail(turned, [], from), onward, swings - 1)
  })
}

test "a barge's count is exactly the fewest swings that allowed play needs" {
  set_time_limit(120s)
  var rng = random.new(each(0..200))
  for start in town.bridges.filter(bridge => bridge.row < 2) {
    // With a lane open downstream, the cheapest way is often across, and easy to sail past.
    var layout = random_spans(edit rng)
    lane = rng.below(town.bridge_columns)
    for bridge in town.bridges {
      if bridge.column == lane and bridge.row > start.row { layout.set(bridge, :upright) }
    }

    nearby = town.bridges.filter(bridge => {
      (bridge.column - start.column).abs() <= 1 and 0 <= bridge.row - start.row <= 1
    })

    // The Bride is stuck at the church door. The Best Man lets the barge go with his second swing.
    layout.set(start, :rising)
    layout.set(fixtures.bridge("C3"), :falling)
    var now = endgame(layout, island(2, 3), :above(start))
    for turn in 0..4 {
      is_letting_go = turn == 2 and not now.is_locked(start)
      now = random_swing(now, if is_letting_go { [start] } else { nearby }, edit rng)
      if now.is_over() or now.place_of(:bride) is :span(_) { break }

      var fewest = 0
      allowed = harbormaster_swings(now)
      while not can_get_to_sea(now.spans, now.barges[0], allowed, fewest) { fewest += 1 }
      expect report.routes(now)[2].ends_with(in_words(fewest))
      expect report.standing(now).ends_with("barges {fewest}.")
    }
  }
}
