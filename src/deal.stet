// Makes the town that a game starts in.
import random { Rng }
import ./channels { Berth }
import ./computer
import ./game { Game, barge_count, guest_count }
import ./streets { Place }
import ./town { Bridge, Heading, Island, Spans, bridge_columns, bridge_rows }

const open_bridge_chance = 0.2
const close_margin = 2  // in swings

// The islands around the edge of town.
fn outskirts() -> List<Place> {
  var found = List<Place>()
  for row in 0..=bridge_rows {
    for column in 0..=bridge_columns {
      if row == 0 or row == bridge_rows or column == 0 or column == bridge_columns {
        found.push(:island(Island { column, row }))
      }
    }
  }

  found
}

fn river_berths() -> List<Berth> {
  town.bridges.filter(bridge => bridge.row == 0).map(bridge => Berth.above(bridge))
}

// The first row is all streets, so that no barge starts with a free run.
fn random_heading(bridge: Bridge, edit rng: Rng) -> Heading {
  street: Heading = if rng.chance(0.5) { :rising } else { :falling }
  if bridge.row > 0 and rng.chance(open_bridge_chance) { street.turned(:right) } else { street }
}

// Picks n of the choices, none of them twice.
fn draw_lots<T: Plain, n>(choices: [T], edit rng: Rng) -> [T; n] {
  require 0 < n <= choices.size

  var drawn = [choices[0]; n]
  for at, choice in rng.sample(choices, n) { drawn[at] = choice }
  drawn
}

fn random_town(edit rng: Rng) -> Game {
  var spans = Spans.all(:rising)
  for bridge in town.bridges { spans.set(bridge, random_heading(bridge, edit rng)) }

  guests = draw_lots<Place, guest_count>(outskirts(), edit rng)
  barges = draw_lots<Berth, barge_count>(river_berths(), edit rng)
  Game(spans, guests, barges)
}

fn play_out(start: Game, edit rng: Rng) -> Game {
  var now = start
  while not now.is_over() { now = now.after(computer.choose(now, :normal, edit rng)) }
  now
}

fn is_narrow_win_for_party(end: Game) -> Bool {
  end.ending() == :reunited and end.plain_total(:barges) <= close_margin
}

// Most random towns favor the barges. So this deals until the computer, playing itself, just gets
// the party home first. When such towns are played again, each side wins about half of the games.
pub fn even_town(edit rng: Rng) -> Game {
  claim any play_out(tried, _) returned end {
    tried == result and game.is_home(end, :party) and end.plain_total(:barges) <= 2
  }

  loop {
    start = random_town(edit rng)
    if is_narrow_win_for_party(play_out(start, edit rng)) { return start }
  }
}
