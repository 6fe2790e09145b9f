// Short ways to write positions in tests.
import ./channels { Berth }
import ./streets { Place }
import ./town { Bridge, Heading, Island, IslandColumn, IslandRow, Spans }

// Reads a name such as "C2".
pub fn bridge(name: Str) -> Bridge {
  town.bridges.first_where(each => each.name() == name) else panic("no such bridge")
}

pub fn span(name: Str) -> Place { :span(bridge(name)) }

pub fn above(name: Str) -> Berth { :above(bridge(name)) }

pub fn island(column: IslandColumn, row: IslandRow) -> Place { :island(Island { column, row }) }

// Reads a list such as "C2/ D3-". The bridges that it leaves out lie at the other heading.
pub fn spans(others: Heading, listed: Str = "") -> Spans {
  var made = Spans.all(others)
  for word in listed.words() {
    heading = Heading.all.first_where(each => each.glyph == word[2..]) else panic("no such glyph")
    made.set(bridge(word[..2]), heading)
  }

  made
}
