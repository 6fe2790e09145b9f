// How barges get around: how far each sails, and how far each still is from the sea.
import ./streets { Place }
import ./town { Bridge, Column, Heading, Row, Spans, bridge_columns, bridge_rows }

// A barge waits just upstream of a bridge. It never stops in one, so every bridge is free to swing.
pub type Berth = above(Bridge) | at_sea

pub fn Berth.rows_to_sea(self) -> Int {
  if self is :above(bridge) { bridge_rows - bridge.row } else { 0 }
}

fn berth_below(bridge: Bridge) -> Berth {
  if Row.of(bridge.row + 1) is some(row) { :above(Bridge { ..bridge, row }) } else { :at_sea }
}

// Whether this many swings can leave a span open and empty. Riders step off whenever they can.
spec fn can_clear(bridge: Bridge, heading: Heading, has_rider: Bool, swings: Int) -> Bool {
  decreases max(swings + 1, 0)

  if swings < 0 { return false }
  is_rider_left = has_rider and every way: Place {
    not streets.is_way_on(Spans.all(heading), :span(bridge), way)
  }

  (heading is :upright | :flat and not is_rider_left)
    or can_clear(bridge, heading.turned(:left), is_rider_left, swings - 1)
    or can_clear(bridge, heading.turned(:right), is_rider_left, swings - 1)
}

// Whether this many swings would let a barge through the bridge, and one fewer wouldn't.
spec fn is_toll(spans: Spans, guests: [Place], bridge: Bridge, swings: Int) -> Bool {
  (heading, has_rider) = (spans.heading(bridge), guests.has(:span(bridge)))
  can_clear(bridge, heading, has_rider, swings)
    and not can_clear(bridge, heading, has_rider, swings - 1)
}

// The swings that it takes to let a barge through. A rider who can't step off has to be swung
// ashore first, which is one swing from a channel, and two from the wrong street.
fn swings_to_clear(spans: Spans, guests: [Place], bridge: Bridge) -> Int {
  claim is_toll(spans, guests, bridge, result)

  aboard = Place.span(bridge)
  is_stranded = guests.has(aboard) and streets.walk(spans, aboard) == aboard
  if spans.heading(bridge).is_street {
    if is_stranded { 3 } else { 1 }
  } else {
    if is_stranded { 2 } else { 0 }
  }
}

// The berth that a barge comes to if it leaves a cross canal in the exit column.
spec fn berth_past(entry: Bridge, exit: Column) -> Berth {
  if entry.row == bridge_rows - 1 { return :at_sea }
  :above(Bridge { column: exit, row: entry.row + 1 })
}

// A count of swings for each bridge in a row.
type RowSwings = [Int; bridge_columns]

fn row_tolls(spans: Spans, guests: [Place], row: Row) -> RowSwings {
  claim every toll in result { 0 <= toll <= 3 }
  claim every column in 0..bridge_columns {
    is_toll(spans, guests, Bridge { column, row }, result[column])
  }

  var tolls = [0; bridge_columns]
  for column in 0..bridge_columns {
    tolls[column] = swings_to_clear(spans, guests, Bridge { column, row })
  }

  tolls
}

// The swings to clear a cross canal from the entry to the exit, and then get to the sea from there.
spec fn swings_by(tolls: RowSwings, below: RowSwings, entry: Column, exit: Column) -> Int {
  tolls[min(entry, exit)..max(entry, exit) + 1].sum() + below[exit]
}

// Whether each count is that of some exit, and no other exit needs fewer swings.
spec fn are_fewest(tolls: RowSwings, below: RowSwings, counts: RowSwings) -> Bool {
  every entry in 0..bridge_columns {
    is_some_route(tolls, below, entry, counts[entry])
      and is_unbeaten(tolls, below, entry, counts[entry], bridge_columns)
  }
}

spec fn is_some_route(tolls: RowSwings, below: RowSwings, entry: Column, count: Int) -> Bool {
  any exit in 0..bridge_columns { count == swings_by(tolls, below, entry, exit) }
}

// Whether none of the first few exits, from the west, needs fewer swings than this.
spec fn is_unbeaten(
  tolls: RowSwings,
  below: RowSwings,
  entry: Column,
  count: Int,
  exits: Int,
) -> Bool {
  every exit in 0..min(exits, bridge_columns) { count <= swings_by(tolls, below, entry, exit) }
}

// The fewest swings to the sea from above a row, given its tolls and the fewest from below it.
fn chart_row(tolls: RowSwings, below: RowSwings) -> RowSwings {
  proved require every toll in tolls { toll >= 0 }
  claim are_fewest(tolls, below, result)

  var onward = below
  for column in 0..bridge_columns { onward[column] += tolls[column] }

  // It may be cheaper to go west along the cross canal first, or east.
  for column in 1..bridge_columns {
    // The columns still to do only go straight on. The rest have their best exit that isn't east.
    invariant every at in column..bridge_columns { onward[at] == tolls[at] + below[at] }
    invariant every at in 0..column { is_unbeaten(tolls, below, at, onward[at], at + 1) }
    invariant every at in 0..column {
      any exit in 0..at + 1 { onward[at] == swings_by(tolls, below, at, exit) }
    }

    onward[column] = min(onward[column], tolls[column] + onward[column - 1])
  }

  spec westward = onward
  for column in reverse 0..bridge_columns - 1 {
    // The columns that are done now have their best exit of all.
    invariant every at in 0..column { onward[at] == westward[at] }
    invariant every at in column..bridge_columns {
      is_unbeaten(tolls, below, at, onward[at], bridge_columns)
    }

    invariant every at in column..bridge_columns { is_some_route(tolls, below, at, onward[at]) }

    onward[column] = min(onward[column], tolls[column] + onward[column + 1])
  }

  onward
}

// The plain count from above each bridge: the fewest swings that would clear a way to the sea, if
// every swing were allowed and the barge waited for them all. Players are shown
// `counts.shown_for_barge`, which allows for a barge that sails first.
pub type Chart { swings: [RowSwings; bridge_rows] }

pub fn Chart.new(spans: Spans, guests: [Place]) -> Chart {
  // Row by row, from the sea upward, it has the cheapest of all routes.
  claim every row in 0..bridge_rows {
    are_fewest(
      row_tolls(spans, guests, row),
      counts_from(result.swings, row + 1),
      result.swings[row],
    )
  }

  claim every from: Berth { 0 <= result.plain_count(from) <= 3 * from.rows_to_sea() }

  var swings = [[0; bridge_columns]; bridge_rows], onward = [0; bridge_columns]
  for row in reverse 0..bridge_rows {
    invariant onward == counts_from(swings, row)

    // The rows downstream are already right.
    invariant every done in row..bridge_rows {
      are_fewest(row_tolls(spans, guests, done), counts_from(swings, done + 1), swings[done])
    }

    invariant every done in row..bridge_rows {
      every count in swings[done] { 0 <= count <= 3 * (bridge_rows - done) }
    }

    onward = chart_row(row_tolls(spans, guests, row), onward)
    swings[row] = onward
  }

  Chart { swings }
}

// Beyond the last row is the sea, where a barge needs no more swings.
spec fn counts_from(swings: [RowSwings; bridge_rows], row: Int) -> RowSwings {
  if 0 <= row < bridge_rows { swings[row] } else { [0; bridge_columns] }
}

pub fn Chart.plain_count(self, from: Berth) -> Int {
  if from is :above(bridge) { @swings[bridge.row][bridge.column] } else { 0 }
}

// Whether a barge can enter a cross canal at one bridge, and leave it in the exit column.
fn can_cross(spans: Spans, guests: [Place], entry: Bridge, exit: Column) -> Bool {
  claim result == is_free_of_feet(spans, guests, entry, exit)

  for column in min(entry.column, exit)..max(entry.column, exit) + 1 {
    if swings_to_clear(spans, guests, Bridge { ..entry, column }) > 0 { return false }
  }

  true
}

// Of the bridges from the entry to the exit column, none is a street, and nobody is on any of them.
spec fn is_free_of_feet(spans: Spans, guests: [Place], entry: Bridge, exit: Column) -> Bool {
  every column in min(entry.column, exit)..max(entry.column, exit) + 1 {
    bridge = Bridge { ..entry, column }
    spans.heading(bridge) is :upright | :flat and not guests.has(:span(bridge))
  }
}

// Whether a chain of bridges that carry no foot traffic leads from one berth to the other.
pub spec fn is_clear_passage(spans: Spans, guests: [Place], from: Berth, to: Berth) -> Bool {
  decreases from.rows_to_sea()

  if from == to { return true }
  :above(entry) = from else return false
  any exit in 0..bridge_columns {
    is_free_of_feet(spans, guests, entry, exit)
      and if entry.row == bridge_rows - 1 {
        to is :at_sea
      } else {
        is_clear_passage(spans, guests, :above(Bridge { column: exit, row: entry.row + 1 }), to)
      }
  }
}

// Whether a barge can go no further: it's at sea, or the bridge ahead carries foot traffic.
pub spec fn is_at_rest(spans: Spans, guests: [Place], berth: Berth) -> Bool {
  :above(bridge) = berth else return true
  not is_free_of_feet(spans, guests, bridge, bridge.column)
}

// At a fork, it's the lower plain count, then the straightest, and then the west.
spec fn is_better_exit(chart: Chart, entry: Bridge, exit: Column, other: Column) -> Bool {
  swings_saved =
    chart.plain_count(berth_past(entry, other)) - chart.plain_count(berth_past(entry, exit))
  detour_saved = (other - entry.column).abs() - (exit - entry.column).abs()
  if swings_saved != 0 { return swings_saved > 0 }
  if detour_saved != 0 { detour_saved > 0 } else { exit < other }
}

spec fn is_best_exit(spans: Spans, guests: [Place], entry: Bridge, exit: Column) -> Bool {
  is_free_of_feet(spans, guests, entry, exit) and every other: Column {
    if other != exit and is_free_of_feet(spans, guests, entry, other) {
      is_better_exit(Chart(spans, guests), entry, exit, other)
    }
  }
}

// The column by which a barge leaves a cross canal, if it can.
fn choose_exit(spans: Spans, guests: [Place], entry: Bridge) -> Column? {
  claim if result is some(exit) { is_free_of_feet(spans, guests, entry, exit) }
  claim (result is none) == not is_free_of_feet(spans, guests, entry, entry.column)
  claim if result is some(exit) { is_best_exit(spans, guests, entry, exit) }

  if not can_cross(spans, guests, entry, entry.column) { return none }

  chart = Chart(spans, guests)
  var best = entry.column
  for exit in 0..bridge_columns {
    invariant best == entry.column or best < exit
    invariant every other in 0..exit {
      if other != best and is_free_of_feet(spans, guests, entry, other) {
        is_better_exit(chart, entry, best, other)
      }
    }

    is_better = chart.exit_rank(entry, exit) < chart.exit_rank(entry, best)
    if is_better and can_cross(spans, guests, entry, exit) { best = exit }
  }

  best
}

fn Chart.exit_rank(self, entry: Bridge, exit: Column) -> (Int, Int) {
  (@plain_count(berth_below(Bridge { ..entry, column: exit })), (exit - entry.column).abs())
}

// Whether a barge gets from one berth to the other by taking the best open exit at every fork.
spec fn is_best_voyage(spans: Spans, guests: [Place], from: Berth, to: Berth) -> Bool {
  decreases from.rows_to_sea()

  if from == to { return true }
  :above(entry) = from else return false
  any exit in 0..bridge_columns {
    is_best_exit(spans, guests, entry, exit)
      and is_best_voyage(spans, guests, berth_past(entry, exit), to)
  }
}

// Where a barge comes to rest. It goes with the ebb, downstream or across, until it's stopped.
pub fn sail(spans: Spans, guests: [Place], from: Berth) -> Berth {
  decreases from.rows_to_sea()
  claim is_clear_passage(spans, guests, from, result)
  claim is_at_rest(spans, guests, result)
  claim is_best_voyage(spans, guests, from, result)

  :above(entry) = from else return from
  exit = choose_exit(spans, guests, entry) else return from
  sail(spans, guests, berth_below(Bridge { ..entry, column: exit }))
}
