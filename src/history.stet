// A game from its opening to now: every swing, and every position that they led to.
import ./game { Game, Swing }

// Each swing is made in the position with the same index.
pub type History { pub readonly positions: List<Game>, pub readonly swings: List<Swing> }
  claim @positions.size == @swings.size + 1

  // However a history was made, the rules allowed each swing, and worked out what came of it.
  claim every at in 0..@swings.size {
    @positions[at].allows(@swings[at]) and @positions[at + 1] == @positions[at].after(@swings[at])
  }

pub fn History.new(opening: Game) -> History {
  claim result.positions == [opening]

  History { positions: [opening], swings: [] }
}

pub fn History.now(self) -> Game { @positions[@swings.size] }

pub fn History.add(edit self, swing: Swing) {
  proved require @now().allows(swing)
  claim @swings == old @swings + [swing]
  claim @positions == old @positions + [(old self).now().after(swing)]

  next = @now().after(swing)
  @positions.push(next)
  @swings.push(swing)
}

// The game as it stood when this round began, or none if it never got that far while still in play.
pub fn History.before_round(self, round: Int) -> History? {
  claim (result is not none)
    == (1 <= round
      and 2 * (round - 1) <= @swings.size
      and not @positions[2 * (round - 1)].is_over())
  claim if result is some(earlier) {
    earlier.swings == @swings[..2 * (round - 1)]
      and earlier.positions == @positions[..2 * round - 1]
  }

  if round < 1 or round > @swings.size / 2 + 1 { return none }
  count = 2 * (round - 1)
  if @positions[count].is_over() { return none }
  History { positions: @positions[..=count], swings: @swings[..count] }
}
