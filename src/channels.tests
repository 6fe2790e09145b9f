import ./fixtures { above, span, spans }

test "a street stops a barge" {
  expect sail(spans(:upright, each("B1/", `B1\`)), [], above("B1")) == above("B1")
  expect sail(spans(:upright, "B3/ A2/ C2/ A1/ C1/"), [], above("B1")) == above("B3")
}

test "a barge runs all the way down an open channel, around corners too" {
  expect sail(spans(:rising, "A1| B1- C1| C2- C3| B3| B4-"), [], above("A1")) == :at_sea
}

test "a barge waits while a guest is riding the span" {
  expect sail(spans(:rising, "B1| B2|"), [span("B2")], above("B1")) == above("B2")
}

test "a barge never sails upstream" {
  detour = spans(:rising, "A1| A2| B2| C2| C1| D1| E1| E2| E3| E4|")
  expect sail(detour, [], above("A1")) == above("A3")
}

test "a barge keeps straight on, unless a turn needs fewer swings" {
  expect sail(spans(:rising, "A1| B1| C1|"), [], above("B1")) == above("B2")
  expect sail(spans(:rising, "A1| B1| C1| C3|"), [], above("B1")) == above("C2")
  expect sail(spans(:rising, "A1| B1| C1| A3| C3|"), [], above("B1")) == above("A2")
}

test "a street counts as one swing, and an open span with a rider as two" {
  expect Chart(spans(:rising), []).plain_count(above("A1")) == 4
  expect Chart(spans(:flat), [span("A1")]).plain_count(above("A1")) == 2
}

// A slow model, which tries every route. It's written from the rules, and calls nothing in
// channels.stet, so that a slip there can't change both.
data Waterways { layout: Spans, guests: [Place; 4] }

// Really swings the bridge, until it's open and any riders have walked off.
fn Waterways.swing_clear(self, bridge: Bridge, spin: town.Spin) -> Int {
  var swung = @layout, has_rider = @guests.has(:span(bridge)), swings = 0
  while has_rider or swung.heading(bridge) is :rising | :falling {
    if has_rider and streets.walk(swung, :span(bridge)) is :island(_) { has_rider = false }
    swung.set(bridge, swung.heading(bridge).turned(spin))
    swings += 1
  }

  swings
}

fn Waterways.toll(self, bridge: Bridge) -> Int {
  min(@swing_clear(bridge, :left), @swing_clear(bridge, :right))
}

// The swings that it takes to clear a cross canal, from one bridge to the exit column.
fn Waterways.crossing(self, entry: Bridge, exit: Column) -> Int {
  town.bridges
    .filter(bridge => bridge.row == entry.row)
    .filter(bridge => min(entry.column, exit) <= bridge.column <= max(entry.column, exit))
    .sum(bridge => @toll(bridge))
}

fn past(entry: Bridge, exit: Column) -> Berth {
  if entry.row == bridge_rows - 1 { return :at_sea }
  :above(Bridge { column: exit, row: entry.row + 1 })
}

const west_to_east: List<Column> = List.filled_by(bridge_columns, column => column)

fn Waterways.cheapest_route(self, from: Berth) -> Int {
  :above(entry) = from else return 0
  west_to_east.map(exit => @crossing(entry, exit) + @cheapest_route(past(entry, exit))).sorted()[0]
}

fn Waterways.voyage(self, from: Berth) -> Berth {
  :above(entry) = from else return from
  exits = west_to_east
    .filter(exit => @crossing(entry, exit) == 0)
    .sorted_by(exit => (@cheapest_route(past(entry, exit)), (exit - entry.column).abs(), exit))
  if exits.first() is some(exit) { @voyage(past(entry, exit)) } else { from }
}

test "a span with a rider counts as the swings that it really takes to clear" {
  bridge = each(town.bridges)
  model = Waterways { layout: Spans.all(each(Heading.all)), guests: [Place.span(bridge); 4] }
  expect swings_to_clear(model.layout, model.guests, bridge) == model.toll(bridge)
}

test "the chart has the cheapest of all routes" (model: Waterways, from: Berth) {
  expect Chart(model.layout, model.guests).plain_count(from) == model.cheapest_route(from)
}

test "a barge sails as far as it can, by the best exit each time" (model: Waterways, from: Berth) {
  expect sail(model.layout, model.guests, from) == model.voyage(from)
}

test "a barge gets to sea just when its route needs no swings" (
  layout: Spans,
  guests: [Place; 4],
  from: Berth,
) {
  expect (sail(layout, guests, from) is :at_sea) == (Chart(layout, guests).plain_count(from) == 0)
}
