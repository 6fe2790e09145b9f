import ./fixtures { above, span, spans }

test "a street stops a barge" {
  expect sail(spans(:upright, each("B1/", `B1\`)), [], above("B1")) == above("B1")
  expect sail(spans(:upright, "B3/ A2/ C2/ A1/ C1/"), [], above("B1")) == above("B3")
}

test "a barge runs all the way down an open channel, around corners too" {
  expect sail(spans(:rising, "A1| B1- C1| C2- C3| B3| B4-"), [], above("A1")) == :at_sea
}

test "a barge waits while a guest is riding the span" {
  expect sail(spans(:rising, "B1| B2|"), [span("B2")], above("B1")) == above("B2")
}

test "a barge never sails upstream" {
  detour = spans(:rising, "A1| A2| B2| C2| C1| D1| E1| E2| E3| E4|")
  expect sail(detour, [], above("A1")) == above("A3")
}

test "a barge keeps straight on, unless a turn needs fewer swings" {
  expect sail(spans(:rising, "A1| B1| C1|"), [], above("B1")) == above("B2")
  expect sail(spans(:rising, "A1| B1| C1| C3|"), [], above("B1")) == above("C2")
  expect sail(spans(:rising, "A1| B1| C1| A3| C3|"), [], above("B1")) == above("A2")
}

test "a street counts as one swing, and an open span with a rider as two" {
  expect Chart(spans(:rising), []).swings_to_sea(above("A1")) == 4
  expect Chart(spans(:flat), [span("A1")]).swings_to_sea(above("A1")) == 2
}

// A slow model, which adds up every route.
fn cheapest_route(layout: Spans, guests: [Place], from: Berth) -> Int {
  :above(entry) = from else return 0
  var totals = List<Int>()
  for exit in 0..bridge_columns {
    var total = cheapest_route(layout, guests, berth_below(Bridge { ..entry, column: exit }))
    for column in min(entry.column, exit)..=max(entry.column, exit) {
      total += swings_to_clear(layout, guests, Bridge { ..entry, column })
    }

    totals.push(total)
  }

  totals.sorted()[0]
}

test "the chart has the cheapest of all routes" (layout: Spans, guests: [Place; 4], from: Berth) {
  expect Chart(layout, guests).swings_to_sea(from) == cheapest_route(layout, guests, from)
}

test "a barge gets to sea just when its route needs no swings" (
  layout: Spans,
  guests: [Place; 4],
  from: Berth,
) {
  expect (sail(layout, guests, from) is :at_sea) == (Chart(layout, guests).swings_to_sea(from) == 0)
}
