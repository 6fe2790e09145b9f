// Draws the town as lines of text.
import ./game { Game, Guest }
import ./streets { Place }
import ./town { Bridge, Heading, Island, bridge_columns, bridge_rows }

const margin = 3  // for the row numbers
const island_width = 7
const island_height = 3
const block_width = island_width + 3  // an island and the canal beside it
const block_height = island_height + 1
const town_width = bridge_columns * block_width + island_width
const town_height = bridge_rows * block_height + island_height

type Canvas { rows: List<List<u8>> }

fn Canvas.new() -> Canvas {
  Canvas { rows: List.filled(town_height, List.filled(town_width + 2 * margin, u8(' '))) }
}

// Writes ASCII text with its middle at x.
fn Canvas.center(edit self, x: Int, y: Int, text: Str) {
  for at, byte in text.bytes { @rows[y][x - (text.size - 1) / 2 + at] = byte }
}

fn middle_of_island(island: Island) -> (Int, Int) {
  (margin + island.column * block_width + island_width / 2, island.row * block_height + 1)
}

fn middle_of_bridge(bridge: Bridge) -> (Int, Int) {
  (x, y) = middle_of_island(bridge.island_at(:northwest))
  (x + block_width / 2, y + block_height / 2)
}

fn initials(now: Game, place: Place) -> Text {
  Guest.all.filter(guest => now.place_of(guest) == place).map(guest => guest.initial).join("")
}

fn Canvas.draw_island(edit self, now: Game, island: Island) {
  (x, y) = middle_of_island(island)
  outline = if island == town.church {
    [`__/+\__`, "#     #", "#######"]
  } else {
    [".-----.", ":     :", "'-----'"]
  }

  for at, line in outline { @center(x, y - 1 + at, line) }
  @center(x, y, initials(now, :island(island)))
  if island.row < bridge_rows { @center(x, y + block_height / 2, "~") }
  if island.column < bridge_columns { @center(x + block_width / 2, y, "~") }
}

// What's drawn above a bridge's pivot, on each side of it, and below it.
table arms(heading: Heading) -> (Str, Str, Str) {
  :upright => (" | ", "", " | ")
  :rising  => ("  /", "", "/  ")
  :flat    => ("   ", "--", "   ")
  :falling => (`\  `, "", `  \`)
}

fn Canvas.draw_bridge(edit self, now: Game, bridge: Bridge) {
  (x, y) = middle_of_bridge(bridge)
  (top, side, bottom) = arms(now.spans.heading(bridge))
  var pivot = initials(now, :span(bridge))
  if pivot.is_empty() { pivot = "o" }
  if now.is_locked(bridge) { pivot = "({pivot})" }

  @center(x, y - 1, top)
  @center(x, y, "{side}{pivot}{side}")
  @center(x, y + 1, bottom)
}

fn Canvas.draw_barges_above(edit self, now: Game, bridge: Bridge) {
  (x, y) = middle_of_bridge(bridge)
  count = now.barges.count(berth => berth == :above(bridge))
  if count > 0 { @center(x, y - block_height / 2, "[{count}]") }
}

fn Canvas.number_rows(edit self) {
  for row in 0..bridge_rows {
    (_, y) = middle_of_bridge(Bridge { column: 0, row })
    for x in [1, margin + town_width + 1] { @center(x, y, "{row + 1}") }
  }
}

fn column_names() -> Text {
  var line = ""
  for column in 0..bridge_columns {
    (x, _) = middle_of_bridge(Bridge { column, row: 0 })
    line = line.pad_end(x) + town.column_name(column)
  }

  line
}

fn sea(now: Game) -> Text {
  count = now.barges.count(berth => berth is :at_sea)
  label = if count == 0 { " THE SEA " } else { " THE SEA [{count}] " }
  " ".repeat(margin) + label.pad_start((town_width + label.size) / 2, '~').pad_end(town_width, '~')
}

pub fn draw(now: Game) -> List<Text> {
  var canvas = Canvas()
  for row in 0..=bridge_rows {
    for column in 0..=bridge_columns { canvas.draw_island(now, Island { column, row }) }
  }

  for bridge in town.bridges {
    canvas.draw_bridge(now, bridge)
    canvas.draw_barges_above(now, bridge)
  }

  canvas.number_rows()
  var lines: List<Text> = [column_names()]
  for row in canvas.rows { lines.push(row.trim_end().utf8_lossy()) }
  lines.push(sea(now))
  lines
}
