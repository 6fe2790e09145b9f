test "right is clockwise" {
  var heading = Heading.upright, seen = ""
  for _ in 0..4 {
    heading = heading.turned(:right)
    seen += heading.glyph
  }

  expect seen == `/-\|`
}

test "left takes back right" (heading: Heading) {
  expect heading.turned(:right).turned(:left) == heading
}

test "swings are counted the short way around" (heading: Heading, spin: Spin) {
  expect heading.swings_to(heading) == 0
  expect heading.swings_to(heading.turned(spin)) == 1
  expect heading.swings_to(heading.turned(spin).turned(spin)) == 2
}

test "bridges and islands agree on who their neighbors are" (bridge: Bridge, corner: Corner) {
  expect bridge.island_at(corner).bridge_by(corner) == bridge
}

test "a corner island has one bridge, and the church has four" {
  corner_island = Island { column: 6, row: 0 }
  expect Corner.all.filter_map(corner => corner_island.bridge_by(corner)?.name()) == ["F1"]
  expect Corner.all.filter_map(corner => church.bridge_by(corner)?.name())
    == ["D3", "C3", "D2", "C2"]
}
