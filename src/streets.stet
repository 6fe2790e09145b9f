// How guests get around: the step that each takes, and how far each still is from the church.
import ./town { Bridge, Corner, Heading, Island, Spans, church }

// A guest on a span stays on it however it's swung, which is all there is to riding.
pub type Place = island(Island) | span(Bridge)

pub fn Place.is_church(self) -> Bool { self == :island(church) }

// How far east and south of the church this is, in half blocks.
fn Place.offset(self) -> (Int, Int) {
  match self {
    :island(island) => (2 * (island.column - church.column), 2 * (island.row - church.row))
    :span(span) => (2 * (span.column - church.column) + 1, 2 * (span.row - church.row) + 1)
  }
}

// The square of the distance to the church, as the crow flies.
fn Place.remoteness(self) -> Int {
  (east, south) = @offset()
  east * east + south * south
}

// The fewest steps to the church, if every bridge obliged.
pub fn Place.steps_to_church(self) -> Int {
  (east, south) = @offset()
  max(east.abs(), south.abs())
}

// A step onto a span or off it, which can be taken when the bridge lies at this heading.
data Step { to: Place, bridge: Bridge, heading: Heading }

fn Step.is_ready(self, spans: Spans) -> Bool { spans.heading(@bridge) == @heading }

// The step by one corner of a bridge, unless it leads away from the church or out of town.
fn step_by(from: Place, corner: Corner) -> Step? {
  heading = corner.heading
  step = match from {
    :span(bridge) => Step { to: :island(bridge.island_at(corner)), bridge, heading }
    :island(island) => {
      bridge = try island.bridge_by(corner)
      Step { to: :span(bridge), bridge, heading }
    }
  }

  if step.to.remoteness() < from.remoteness() { step } else { none }
}

fn is_leaving_island(spans: Spans, from: Place) -> Bool {
  from is :island(_)
    and Corner.all.any(corner => step_by(from, corner) is some(step) and step.is_ready(spans))
}

// A guest's plain count: the fewest swings that would get them to the church, if every swing were
// allowed. Players are shown `counts.shown_for_guest`, which allows for the ones that aren't.
pub fn plain_count(spans: Spans, from: Place) -> Int {
  claim 0 <= result <= 10

  swings_onward(spans, from, none, is_start: true)
}

// Whether some route onward goes straight over a bridge, and so needs no swing to step off it.
spec fn has_straight_crossing(from: Place, boarded_at: Heading?) -> Bool {
  (east, south) = from.offset()
  match from.steps_to_church() {
    0 => false
    1 => boarded_at == if east == south { Heading.falling } else { Heading.rising }
    2 => east != 0 and south != 0
    else => true
  }
}

// `boarded_at` is how the span underfoot will lie, if the route has just stepped onto it.
// `is_start` says that the guest is here already, so there's no time to swing a bridge in advance.
fn swings_onward(spans: Spans, from: Place, boarded_at: Heading?, is_start: Bool) -> Int {
  proved require not is_start or boarded_at is none
  decreases from.remoteness()
  claim 0 <= result <= 2 * from.steps_to_church()
  claim if has_straight_crossing(from, boarded_at) { result <= 2 * (from.steps_to_church() - 1) }

  if from.is_church() { return 0 }

  var fewest: Int? = none
  for corner in Corner.all {
    step = step_by(from, corner) else continue
    heading = boarded_at else spans.heading(step.bridge)
    boarding: Heading? = if step.to is :span(_) { step.heading } else { none }
    var swings = heading.swings_to(step.heading)

    // They'll only wait for a second swing if another has first broken their street.
    if is_start and swings == 2 and is_leaving_island(spans, from) { swings += 1 }
    swings += swings_onward(spans, step.to, boarding, is_start: false)
    fewest = min(swings, fewest else swings)
  }

  fewest else panic("every place but the church has a neighbor that's nearer to it")
}

// Whether an end of the span rests on the island. This is worked out apart from the Corner table.
spec fn rests_on(spans: Spans, bridge: Bridge, island: Island) -> Bool {
  offset = (island.column - bridge.column, island.row - bridge.row)
  match spans.heading(bridge) {
    :falling => offset == (0, 0) or offset == (1, 1)
    :rising => offset == (1, 0) or offset == (0, 1)
    :upright | :flat => false
  }
}

// Whether someone can get from one place to the other in a single step, with dry feet.
pub spec fn is_dry_step(spans: Spans, from: Place, to: Place) -> Bool {
  match (from, to) {
    (:island(island), :span(bridge)) => rests_on(spans, bridge, island)
    (:span(bridge), :island(island)) => rests_on(spans, bridge, island)
    else => false
  }
}

// How far east and south of the town's northwest corner a place is, in half blocks.
spec fn map_position(place: Place) -> (Int, Int) {
  match place {
    :island(island) => (2 * island.column, 2 * island.row)
    :span(bridge) => (2 * bridge.column + 1, 2 * bridge.row + 1)
  }
}

// This is worked out apart from `remoteness`, so that a slip there breaks a claim.
spec fn squared_distance_to_church(place: Place) -> Int {
  (x, y) = map_position(place)
  (church_x, church_y) = map_position(:island(church))
  (x - church_x) * (x - church_x) + (y - church_y) * (y - church_y)
}

// Whether a guest may take this step: it's dry, and nearer the church as the crow flies.
pub spec fn is_way_on(spans: Spans, from: Place, to: Place) -> Bool {
  is_dry_step(spans, from, to) and squared_distance_to_church(to) < squared_distance_to_church(from)
}

// At a fork, it's the lower plain count, then south before north, and then east before west.
spec fn is_better_way(spans: Spans, way: Place, other: Place) -> Bool {
  swings_saved = plain_count(spans, other) - plain_count(spans, way)
  (x, y) = map_position(way)
  (other_x, other_y) = map_position(other)
  if swings_saved != 0 {
    swings_saved > 0
  } else if y != other_y {
    y > other_y
  } else {
    x > other_x
  }
}

// Where a guest is after one step. At a fork they go the way with the lower plain count, and with
// no way nearer to the church they wait.
pub fn walk(spans: Spans, from: Place) -> Place {
  claim result == from or is_dry_step(spans, from, result)
  claim result == from or result.remoteness() < from.remoteness()
  claim result == from or is_way_on(spans, from, result)

  // A guest who has a way on doesn't wait, and takes the best one.
  claim every way: Place {
    if is_way_on(spans, from, way) { result != from }
  }

  claim every way: Place {
    if is_way_on(spans, from, way) and way != result { is_better_way(spans, result, way) }
  }

  var best = from
  for corner in Corner.all {
    step = step_by(from, corner) else continue
    if not step.is_ready(spans) { continue }
    if best == from or plain_count(spans, step.to) < plain_count(spans, best) { best = step.to }
  }

  best
}
