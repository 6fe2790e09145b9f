import random { Rng }
import ./channels { Chart }
import ./fixtures { above, dawdle, endgame, island, left, right, span, spans }
import ./streets { Place }
import ./town { Column, Heading, Spans, Spin }

fn told(now: Game, swing: Swing) -> List<Text> { turn(now, swing, now.after(swing)) }

test "guests who move together are named together" {
  guests = [span("C2"), span("C2"), island(0, 0), span("C2")]
  now = Game(spans(:falling, "C2|"), guests, [above("A1"); 4])
  expect told(now, left("C2")) == [
    `The Best Man swings C2 to \ (making a street).`,
    "The Bride, Groom and Piper ride around with it.",
    "The Bride, Groom and Piper step off C2 into the church!",
    "The Vicar steps onto A1.",
  ]
}

test "a guest is caught on a span, and steps off somewhere new" {
  boarded = dawdle(endgame(spans(:falling), island(1, 1), above("B2")), 1)
  expect told(boarded, right("B2")) == [
    "The Harbormaster swings B2 to | (opening a channel).",
    "The Bride rides around with it, so no barge may pass.",
  ]
  expect told(dawdle(boarded.after(right("B2")), 2), right("B2"))[2]
    == "The Bride steps off B2 to the northeast."
}

test "barges that sail together are counted together" {
  barges = [above("B3"), above("E1"), above("B3"), above("A1")]
  now = dawdle(Game(spans(:rising, "B4| E1-"), [island(0, 0); 4], barges), 1)
  expect told(now, right("B3")) == [
    "The Harbormaster swings B3 to - (opening a channel).",
    "2 barges sail through B3 and out to sea!",
    "A barge sails through E1 as far as E2.",
  ]
}

test "the routes add up to the standing" {
  guests = [island(2, 1), span("D2"), island(2, 1), island(3, 2)]
  now = Game(spans(:rising), guests, [:at_sea, above("C4"), above("A1"), above("A1")])
  expect routes(now) == [
    "Bride and Vicar: 2 swings",
    "Groom on D2: the way is clear",
    "Piper: in the church",
    "2 barges above A1: 4 swings",
    "1 barge above C4: 1 swing",
    "1 barge: at sea",
    "Swings still needed: party 2, barges 5.",
  ]
}

test "the verdict names the winner" (ending: Ending) {
  last_words = if ending.winner() is some(side) { "The {player(side)} wins!" } else { "a draw." }
  expect verdict(ending).ends_with(last_words)
}

// A slow model of a guest's count, which plays the game itself, so it obeys every lock. Swings that
// only pass the time are made in the `idle` column, on the far side of town from the Bride.
fn idle_swing(now: Game, idle: Column) -> Game {
  swings = town.bridges
    .filter(bridge => bridge.column == idle and bridge.row > 0)
    .map(bridge => Swing { bridge, spin: :right })
  now.after(swings.first_where(swing => now.allows(swing)) else panic("only two are barred"))
}

// Whether allowed play gets the Bride home in this many swings, if the Harbormaster stays away.
fn can_get_home(now: Game, idle: Column, swings: Int, has_waited: Bool = false) -> Bool {
  bride = now.place_of(:bride)
  if bride.is_church() { return swings >= 0 }

  // No play beats the count without locks, as streets.tests shows.
  if swings < streets.swings_to_church(now.spans, bride) { return false }

  later = idle_swing(now, idle)
  if now.turn() is :barges { return can_get_home(later, idle, swings, has_waited) }

  // Standing still for one turn frees every bridge, so a second gains nothing.
  is_waiting = later.place_of(:bride) == bride
  if not (is_waiting and has_waited) and can_get_home(later, idle, swings, is_waiting) {
    return true
  }

  town.bridges.filter(bridge => bridge.column != idle).any(bridge => Spin.all.any(spin => {
    swing = Swing { bridge, spin }
    now.allows(swing) and can_get_home(now.after(swing), idle, swings - 1)
  }))
}

// As in a dealt town, most bridges are streets, so that guests often have a way to go astray.
fn random_spans(edit rng: Rng) -> Spans {
  var layout = Spans.all(:rising)
  for bridge in town.bridges {
    street: Heading = if rng.chance(0.5) { :rising } else { :falling }
    layout.set(bridge, if rng.chance(0.2) { street.turned(:right) } else { street })
  }

  layout
}

// Makes one of the allowed swings of these bridges.
fn random_swing(now: Game, bridges: [Bridge], edit rng: Rng) -> Game {
  swings = bridges.flat_map(bridge => Spin.all.map(spin => Swing { bridge, spin }))
  now.after(rng.choice(swings.filter(swing => now.allows(swing))) else panic("none is allowed"))
}

test "a guest's count is exactly the fewest swings that allowed play needs" {
  set_time_limit(120s)
  var rng = random.new(each(0..20))
  for start in town.bridges {
    idle: Column = if start.column < 3 { 5 } else { 0 }
    var layout = random_spans(edit rng)
    layout.set(Bridge { column: idle, row: 0 }, :rising)
    corner = rng.choice(Corner.all) else panic("a bridge has corners")
    bride: Place = if rng.chance(0.5) { :span(start) } else { :island(start.island_at(corner)) }

    // Both sides swing the bridges around her, so that the barred ones are often on her way.
    nearby = town.bridges.filter(bridge => {
      (bridge.column - start.column).abs() <= 1 and (bridge.row - start.row).abs() <= 1
    })

    var now = endgame(layout, bride, :above(Bridge { column: idle, row: 0 }))
    while not now.is_over() and now.swings_made < 6 {
      var fewest = 0
      while not can_get_home(now, idle, fewest) { fewest += 1 }
      expect routes(now)[0].ends_with(": {need(fewest)}")
      expect standing(now).contains("party {fewest},")
      now = random_swing(now, nearby, edit rng)
    }
  }
}

// The Harbormaster's next swings: those allowed now, or after some swing of the Best Man's.
fn harbormaster_swings(now: Game) -> List<Swing> {
  if now.turn() is :barges { return game.all_swings.filter(swing => now.allows(swing)) }
  turns = game.all_swings.filter(swing => now.allows(swing)).map(swing => now.after(swing))
  game.all_swings.filter(swing => turns.any(turn => turn.allows(swing)))
}

// A slow model of a barge's count with no riders, in which it really sails after every turn.
fn can_get_to_sea(layout: Spans, from: Berth, allowed: [Swing], swings: Int) -> Bool {
  if from is :at_sea { return swings >= 0 }

  // No play beats the cheapest way from here, as channels.tests shows.
  if swings < Chart(layout, []).swings_to_sea(from) { return false }

  // A turn that only passes the time lets it sail, and frees every bridge.
  drifted = channels.sail(layout, [], from)
  is_changed = drifted != from or allowed != game.all_swings
  if is_changed and can_get_to_sea(layout, drifted, game.all_swings, swings) { return true }

  allowed.any(swing => {
    var swung = layout
    swung.set(swing.bridge, layout.heading(swing.bridge).turned(swing.spin))
    onward = game.all_swings.filter(next => next.bridge != swing.bridge or next == swing)
    can_get_to_sea(swung, channels.sail(swung, [], from), onward, swings - 1)
  })
}

test "a barge's count is exactly the fewest swings that allowed play needs" {
  set_time_limit(120s)
  var rng = random.new(each(0..200))
  for start in town.bridges.filter(bridge => bridge.row < 2) {
    // With a lane open downstream, the cheapest way is often across, and easy to sail past.
    var layout = random_spans(edit rng)
    lane = rng.below(town.bridge_columns)
    for bridge in town.bridges {
      if bridge.column == lane and bridge.row > start.row { layout.set(bridge, :upright) }
    }

    nearby = town.bridges.filter(bridge => {
      (bridge.column - start.column).abs() <= 1 and 0 <= bridge.row - start.row <= 1
    })

    // The Bride is stuck at the church door. The Best Man lets the barge go with his second swing.
    layout.set(start, :rising)
    layout.set(fixtures.bridge("C3"), :falling)
    var now = endgame(layout, island(2, 3), :above(start))
    for turn in 0..4 {
      is_letting_go = turn == 2 and not now.is_locked(start)
      now = random_swing(now, if is_letting_go { [start] } else { nearby }, edit rng)
      if now.is_over() or now.place_of(:bride) is :span(_) { break }

      var fewest = 0
      allowed = harbormaster_swings(now)
      while not can_get_to_sea(now.spans, now.barges[0], allowed, fewest) { fewest += 1 }
      expect routes(now)[2].ends_with(": {need(fewest)}")
      expect standing(now).ends_with("barges {fewest}.")
    }
  }
}
