// The counts that players are shown. A route has two counts of the swings that it still needs:
//
// - The plain count ignores locks, and holds a barge still while its way is cleared. Forks, the
//   bell and the computer go by it. See `streets.plain_count`, `Chart` and `Game.plain_total`.
// - The shown count is the fewest swings if nobody interferes, so it allows for what the side may
//   swing on its next turn, and for a barge that's about to sail. Nothing in play goes by it, since
//   that would change every town and old record.
import ./channels { Berth, Chart }
import ./game { Game, Side, Swing, all_swings, barge_count, guest_count }
import ./repeats { is_repeat, sum_once_each }
import ./streets { Place }
import ./town { Bridge, Spans }

fn swung(spans: Spans, swing: Swing) -> Spans {
  claim every bridge: Bridge {
    heading = spans.heading(bridge)
    result.heading(bridge)
      == if bridge == swing.bridge { heading.turned(swing.spin) } else { heading }
  }

  var next = spans
  next.set(swing.bridge, spans.heading(swing.bridge).turned(swing.spin))
  next
}

// Whether the count is that of passing the time or of some allowed swing, and none of them beats
// it.
spec fn is_least(now: Game, side: Side, count: Int, count_after: fn(Spans) -> Int) -> Bool {
  count <= count_after(now.spans)
    and every swing: Swing {
      if now.allows_next(side, swing) { count <= 1 + count_after(swung(now.spans, swing)) }
    }
    and (count == count_after(now.spans) or any swing: Swing {
      now.allows_next(side, swing) and count == 1 + count_after(swung(now.spans, swing))
    })
}

// The fewest swings, given the plain count that's left after a turn that leaves the bridges so.
fn best_next_turn(now: Game, side: Side, count_after: fn(Spans) -> Int) -> Int {
  claim is_least(now, side, result, count_after)

  prove every swing: Swing { all_swings.has(swing) }

  // A swing elsewhere, which only passes the time, counts as none.
  var fewest = count_after(now.spans)
  for at, swing in all_swings {
    invariant fewest <= count_after(now.spans)
    invariant every tried in all_swings[..at] {
      if now.allows_next(side, tried) { fewest <= 1 + count_after(swung(now.spans, tried)) }
    }

    invariant fewest == count_after(now.spans) or any best: Swing {
      now.allows_next(side, best) and fewest == 1 + count_after(swung(now.spans, best))
    }

    if now.allows_next(side, swing) {
      fewest = min(fewest, 1 + count_after(swung(now.spans, swing)))
    }
  }

  fewest
}

// Only the next turn is tried, since after that no shortest route needs a forbidden swing.
pub fn shown_for_guest(now: Game, place: Place) -> Int {
  claim if now.has_swing_left(:party) {
    is_least(now, :party, result, spans => {
      streets.plain_count(spans, streets.walk(spans, place))
    })
  } else {
    result == streets.plain_count(now.spans, place)
  }

  if not now.has_swing_left(:party) { return streets.plain_count(now.spans, place) }
  best_next_turn(now, :party, spans => after_walking(spans, place))
}

fn after_walking(spans: Spans, from: Place) -> Int {
  streets.plain_count(spans, streets.walk(spans, from))
}

// A barge that's stopped waits while its way is cleared, but one that isn't sails after any swing.
pub fn shown_for_barge(now: Game, berth: Berth) -> Int {
  claim if now.has_swing_left(:barges) and not channels.is_at_rest(now.spans, now.guests, berth) {
    is_least(now, :barges, result, spans => {
      Chart(spans, now.guests).plain_count(channels.sail(spans, now.guests, berth))
    })
  } else {
    result == Chart(now.spans, now.guests).plain_count(berth)
  }

  if not now.has_swing_left(:barges) or channels.sail(now.spans, now.guests, berth) == berth {
    return Chart(now.spans, now.guests).plain_count(berth)
  }

  best_next_turn(now, :barges, spans => after_sailing(spans, now.guests, berth))
}

fn after_sailing(spans: Spans, guests: [Place], from: Berth) -> Int {
  Chart(spans, guests).plain_count(channels.sail(spans, guests, from))
}

// What the standing prints as "Swings still needed". Those who are in one place share one route.
pub fn shown_total(now: Game, side: Side) -> Int {
  claim result == match side {
    :party => range_list(0, guest_count).sum(at => {
      if is_repeat(now.guests, at) { 0 } else { shown_for_guest(now, now.guests[at]) }
    })
    :barges => range_list(0, barge_count).sum(at => {
      if is_repeat(now.barges, at) { 0 } else { shown_for_barge(now, now.barges[at]) }
    })
  }

  // The last standing shows the very counts that the bell goes by.
  claim if now.is_over() { result == now.plain_total(side) }

  match side {
    :party => sum_once_each(now.guests, place => shown_for_guest(now, place))
    :barges => sum_once_each(now.barges, berth => shown_for_barge(now, berth))
  }
}
