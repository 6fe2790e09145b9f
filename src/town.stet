// The town's layout: a grid of islands, with a swing bridge wherever two canals cross.
// Columns run from west to east, and rows from the river in the north down to the sea.

pub const bridge_columns = 6
pub const bridge_rows = 4
pub const column_letters = "ABCDEF"

pub type Column = Int where 0 <= it < bridge_columns
pub type Row = Int where 0 <= it < bridge_rows
pub data Bridge { column: Column, row: Row }

pub type IslandColumn = Int where 0 <= it <= bridge_columns
pub type IslandRow = Int where 0 <= it <= bridge_rows
pub data Island { column: IslandColumn, row: IslandRow }

pub const church = Island { column: 3, row: 2 }

pub type Spin = left | right

// How a span lies. On a diagonal it joins two islands, and along a canal it leaves the water clear.
pub table Heading | glyph: Str | is_street: Bool {
  upright         | "|"        | false
  rising          | "/"        | true
  flat            | "-"        | false
  falling         | `\`        | true
}

// The four islands around a bridge, and the heading at which the span reaches each.
pub table Corner | east: Int | south: Int | heading: Heading {
  northwest      | 0         | 0          | :falling
  northeast      | 1         | 0          | :rising
  southwest      | 0         | 1          | :rising
  southeast      | 1         | 1          | :falling
}

// A swing is an eighth of a turn, and right is clockwise.
pub fn Heading.turned(self, spin: Spin) -> Heading {
  // Every swing opens a waterway as it breaks a road, or the other way around.
  claim result.is_street != @is_street

  match (self, spin) {
    (:falling, :right) | (:rising, :left) => :upright
    (:upright, :right) | (:flat, :left) => :rising
    (:rising, :right) | (:falling, :left) => :flat
    (:flat, :right) | (:upright, :left) => :falling
  }
}

// The fewest swings that bring a span to the target heading.
pub fn Heading.swings_to(self, target: Heading) -> Int {
  if self == target { 0 } else if @is_street != target.is_street { 1 } else { 2 }
}

pub fn column_name(column: Column) -> Str { column_letters[column..column + 1] }

pub fn Bridge.name(self) -> Text { "{column_name(@column)}{@row + 1}" }

pub fn Bridge.island_at(self, corner: Corner) -> Island {
  Island { column: @column + corner.east, row: @row + corner.south }
}

// The bridge that has this island at the given corner. There's none beyond the edge of town.
pub fn Island.bridge_by(self, corner: Corner) -> Bridge? {
  Bridge { column: try Column.of(@column - corner.east), row: try Row.of(@row - corner.south) }
}

// How every bridge lies.
pub type Spans { headings: [[Heading; bridge_columns]; bridge_rows] }

pub fn Spans.all(heading: Heading) -> Spans {
  Spans { headings: [[heading; bridge_columns]; bridge_rows] }
}

pub fn Spans.heading(self, bridge: Bridge) -> Heading { @headings[bridge.row][bridge.column] }

pub fn Spans.set(edit self, bridge: Bridge, heading: Heading) {
  claim every other: Bridge {
    @heading(other) == if other == bridge { heading } else { (old self).heading(other) }
  }

  @headings[bridge.row][bridge.column] = heading
}

// Every bridge, in reading order.
pub const bridges: List<Bridge> = list_bridges()

// Reads a name such as "C2" or "c2".
pub fn bridge_named(name: Str) -> Bridge? {
  bridges.first_where(each => name.equals_no_case_ascii(each.name()))
}

fn list_bridges() -> List<Bridge> {
  var found = List<Bridge>()
  for row in 0..bridge_rows {
    for column in 0..bridge_columns { found.push(Bridge { column, row }) }
  }

  found
}
