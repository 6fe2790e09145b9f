// Short ways to write positions in tests.
import random { Rng }
import ./channels { Berth }
import ./game { Game, Swing }
import ./streets { Place }
import ./town { Bridge, Heading, Island, IslandColumn, IslandRow, Spans }

// Reads a name such as "C2".
pub fn bridge(name: Str) -> Bridge {
  town.bridges.first_where(each => each.name() == name) else panic("no such bridge")
}

pub fn span(name: Str) -> Place { :span(bridge(name)) }

pub fn above(name: Str) -> Berth { :above(bridge(name)) }

pub fn island(column: IslandColumn, row: IslandRow) -> Place { :island(Island { column, row }) }

// Reads a list such as "C2/ D3-". The bridges that it leaves out lie at the other heading.
pub fn spans(others: Heading, listed: Str = "") -> Spans {
  var made = Spans.all(others)
  for word in listed.words() {
    heading = Heading.all.first_where(each => each.glyph == word[2..]) else panic("no such glyph")
    made.set(bridge(word[..2]), heading)
  }

  made
}

// As in a dealt town, most bridges are streets, so that guests often have a way to go astray.
pub fn random_spans(edit rng: Rng) -> Spans {
  var layout = Spans.all(:rising)
  for bridge in town.bridges {
    street: Heading = if rng.chance(0.5) { :rising } else { :falling }
    layout.set(bridge, if rng.chance(0.2) { street.turned(:right) } else { street })
  }

  layout
}

pub fn left(name: Str) -> Swing { Swing { bridge: bridge(name), spin: :left } }

pub fn right(name: Str) -> Swing { Swing { bridge: bridge(name), spin: :right } }

// A game in which only the bride and the first barge are still on their way.
pub fn endgame(layout: Spans, bride: Place, barge: Berth) -> Game {
  home = Place.island(town.church)
  Game(layout, [bride, home, home, home], [barge, :at_sea, :at_sea, :at_sea])
}

// Uses up turns by swinging two bridges in the far corner of town.
pub fn dawdle(start: Game, turns: Int) -> Game {
  var now = start
  for _ in 0..turns {
    now = now.after(right(if now.turn() is :party { "F4" } else { "F3" }))
  }

  now
}

pub fn before_midgame() -> Game {
  guests = [island(1, 0), island(5, 2), span("C3"), island(3, 2)]
  barges = [above("A2"), above("D3"), above("E1"), :at_sea]
  Game(spans(:rising, `B1\ C2| D3- E2\ A3| E4\`), guests, barges)
}

// It's the Harbormaster's turn. Opening D4 looks best, but four swings ahead, opening A2 is better.
pub fn midgame() -> Game { dawdle(before_midgame(), 1) }
