import random
import ./fixtures { island, random_spans, span, spans }

test "a guest crosses a street in two steps" {
  street = spans(:upright, `C2\`)
  expect walk(street, island(2, 1)) == span("C2")
  expect walk(street, span("C2")).is_church()
}

test "a guest waits at a channel, and at a street that misses their island" {
  expect walk(spans(:upright, each("C2|", "C2-", "C2/")), island(2, 1)) == island(2, 1)
}

test "a rider stays aboard over the water, and steps off somewhere new" {
  expect walk(spans(:upright, `B2\`), span("B2")) == island(2, 2)
  expect walk(spans(:upright, "B2-"), span("B2")) == span("B2")
  expect walk(spans(:upright, "B2/"), span("B2")) == island(2, 1)
}

test "a rider stays aboard if neither end is nearer to the church" {
  expect walk(spans(:rising), span("C2")) == span("C2")
}

test "at a fork, a guest takes the way that needs fewer swings" {
  expect walk(spans(:upright, `B2/ B3\ C2\`), island(1, 2)) == span("B2")
  expect walk(spans(:upright, `B2/ B3\ C3/`), island(1, 2)) == span("B3")
}

test "at a level fork, a guest goes south before north, and east before west" {
  (from, streets, taken, other) = each(
    (island(1, 2), `B2/ B3\`, "B3", "B2"),
    (island(5, 2), `E2\ E3/`, "E3", "E2"),
    (island(3, 0), `C1/ D1\`, "D1", "C1"),
    (island(3, 4), `C4\ D4/`, "D4", "C4"),
  )
  fork = spans(:upright, streets)
  expect plain_count(fork, span(taken)) == plain_count(fork, span(other))
  expect walk(fork, from) == span(taken)
  expect walk(spans(:upright, "{streets} {taken}|"), from) == span(other)
}

test "from next door to the church, the only way is a ride" {
  expect plain_count(spans(:rising), island(2, 2)) == 2
  expect plain_count(spans(:flat), island(2, 2)) == 3
}

test "a route allows for a guest who would walk off between two swings" {
  // Two swings of F3 would make a clear run, but after the first, the guest takes F4 if they can.
  expect walk(spans(:rising, `E2\ F3|`), island(6, 3)) == span("F4")
  expect plain_count(spans(:rising, `E2\ F4|`), island(6, 3)) == 2
  expect plain_count(spans(:rising, `E2\`), island(6, 3)) == 3
}

test "nobody leaves the church" (layout: Spans) { expect walk(layout, :island(church)).is_church() }

test "a guest arrives unaided just when their route needs no swings" (layout: Spans, start: Place) {
  var place = start
  for _ in 0..20 { place = walk(layout, place) }
  expect place.is_church() == (plain_count(layout, start) == 0)
}

// A slow model, which really swings the bridges, and tries every order of swings and steps.
// Its guest waits for as long as it takes, which one who's about to leave an island wouldn't.
fn can_arrive(layout: Spans, from: Place, swings: Int) -> Bool {
  if from.is_church() { return true }
  for bridge in town.bridges {
    for corner in Corner.all {
      shore = Place.island(bridge.island_at(corner))
      to = if from == shore {
        :span(bridge)
      } else if from == :span(bridge) {
        shore
      } else {
        continue
      }

      if to.remoteness() >= from.remoteness() { continue }

      for spin in town.Spin.all {
        var swung = layout, left = swings
        while swung.heading(bridge) != corner.heading {
          swung.set(bridge, swung.heading(bridge).turned(spin))
          left -= 1
        }

        if left >= 0 and can_arrive(swung, to, left) { return true }
      }
    }
  }

  false
}

test "a route's swings are enough, and no fewer will do" (layout: Spans, from: Place) {
  swings = plain_count(layout, from)
  expect can_arrive(layout, from, swings)

  is_leaving = from is :island(_) and walk(layout, from) != from
  too_few = swings - if is_leaving { 2 } else { 1 }
  expect too_few < 0 or not can_arrive(layout, from, too_few)
}

// The plain count after a turn that left the bridges like this, once the guest has taken their
// step.
fn count_after_turn(layout: Spans, from: Place) -> Int { plain_count(layout, walk(layout, from)) }

// If this holds everywhere, then turn by turn, the count is enough and no fewer will do.
fn expect_count_is_playable(layout: Spans, from: Place) {
  count = plain_count(layout, from)
  after_walking = count_after_turn(layout, from)
  after_swings = town.bridges.flat_map(bridge => town.Spin.all.map(spin => {
    var swung = layout
    swung.set(bridge, layout.heading(bridge).turned(spin))
    count_after_turn(swung, from)
  }))

  // Walking saves nothing, and no swing saves more than one.
  expect after_walking >= count and after_swings.all(left => left >= count - 1)

  // Until the guest is home, some turn makes progress and wastes no swing.
  if from.is_church() {
    expect count == 0
  } else {
    expect after_swings.has(count - 1) or (walk(layout, from) != from and after_walking == count)
  }
}

const places: Set<Place> = Set.of(town.bridges.flat_map(bridge => {
  Corner.all.map(corner => Place.island(bridge.island_at(corner))) + [Place.span(bridge)]
}))

test "a plain count can be played out, a swing and a step each turn" {
  var rng = random.new(each(0..200))
  layout = random_spans(edit rng)
  for from in places { expect_count_is_playable(layout, from) }
}
