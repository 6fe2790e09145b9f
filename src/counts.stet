// The counts that players are shown, which allow for what each side may swing on its next turn.
// Nothing in play goes by them, since that would change every town and old record.
import ./channels { Berth, Chart }
import ./game { Game, Side, all_swings, sum_once_each }
import ./streets { Place }
import ./town { Spans }

// The fewest swings, given the count that's left after a turn that leaves the bridges so.
fn best_next_turn(now: Game, side: Side, count_after: fn(Spans) -> Int) -> Int {
  // A swing elsewhere, which only passes the time, counts as none.
  var fewest = count_after(now.spans)
  for swing in all_swings {
    if not now.allows_next(side, swing) { continue }
    var swung = now.spans
    swung.set(swing.bridge, swung.heading(swing.bridge).turned(swing.spin))
    fewest = min(fewest, 1 + count_after(swung))
  }

  fewest
}

// Only the next turn is tried, since after that no shortest route needs a forbidden swing.
pub fn for_guest(now: Game, place: Place) -> Int {
  if not now.has_swing_left(:party) { return streets.swings_to_church(now.spans, place) }
  best_next_turn(now, :party, spans => streets.swings_to_church(spans, streets.walk(spans, place)))
}

// A barge that's stopped waits while its way is cleared, but one that isn't sails after any swing.
pub fn for_barge(now: Game, berth: Berth) -> Int {
  if not now.has_swing_left(:barges) or channels.sail(now.spans, now.guests, berth) == berth {
    return Chart(now.spans, now.guests).swings_to_sea(berth)
  }

  best_next_turn(now, :barges, spans => {
    Chart(spans, now.guests).swings_to_sea(channels.sail(spans, now.guests, berth))
  })
}

// Those who are in one place share one route.
pub fn total(now: Game, side: Side) -> Int {
  match side {
    :party => sum_once_each(now.guests, place => for_guest(now, place))
    :barges => sum_once_each(now.barges, berth => for_barge(now, berth))
  }
}
