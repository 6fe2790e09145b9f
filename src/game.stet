// The rules of play: whose turn it is, what a swing does, and how the game ends.
import ./channels { Berth, Chart }
import ./repeats { is_repeat, sum_once_each }
import ./streets { Place }
import ./town { Bridge, Spans, Spin }

pub const guest_count = 4
pub const barge_count = 4
pub const rounds_to_bell = 20

pub table Guest | initial: Str | title: Str {
  bride         | "B"          | "Bride"
  groom         | "G"          | "Groom"
  vicar         | "V"          | "Vicar"
  piper         | "P"          | "Piper"
}

pub type Side = party | barges

pub fn Side.opponent(self) -> Side {
  if self is :party { :barges } else { :party }
}

pub data Swing { bridge: Bridge, spin: Spin }

pub const all_swings: List<Swing> =
  town.bridges.flat_map(bridge => Spin.all.map(spin => Swing { bridge, spin }))

fn Swing.reverses(self, earlier: Swing?) -> Bool {
  earlier is some(other) and other.bridge == @bridge and other.spin != @spin
}

// At the bell, no winner means a draw.
pub type Ending = reunited | all_at_sea | bell(winner: Side?)

pub fn Ending.winner(self) -> Side? {
  match self {
    :reunited => :party
    :all_at_sea => :barges
    :bell(winner) => winner
  }
}

pub type SwingCount = Int where 0 <= it <= 2 * rounds_to_bell

pub type Game {
  pub readonly spans: Spans,
  pub readonly guests: [Place; guest_count],  // one each, so nobody can be lost or doubled
  pub readonly barges: [Berth; barge_count],
  last_swing: Swing? = none,
  own_last_swing: Swing? = none,  // of the side whose turn it is
  pub readonly swings_made: SwingCount = 0,
}

pub fn Game.new(spans: Spans, guests: [Place; guest_count], barges: [Berth; barge_count]) -> Game {
  // The Best Man swings first, and no bridge is locked.
  claim result.turn() == :party and result.swings_made == 0
  claim result.last_swing is none and result.own_last_swing is none

  Game { spans, guests, barges }
}

pub fn Game.place_of(self, guest: Guest) -> Place { @guests[Int(guest)] }

pub fn Game.turn(self) -> Side {
  if @swings_made % 2 == 0 { :party } else { :barges }
}

pub fn Game.round(self) -> Int { @swings_made / 2 + 1 }

// The sum of a side's plain counts, which the bell and the computer go by. Players are shown
// `counts.shown_total` instead. Those who are in one place share one route.
pub fn Game.plain_total(self, side: Side) -> Int {
  claim 0 <= result <= if side is :party { 40 } else { 48 }
  claim result == match side {
    :party => range_list(0, guest_count).sum(at => {
      if is_repeat(@guests, at) { 0 } else { streets.plain_count(@spans, @guests[at]) }
    })
    :barges => range_list(0, barge_count).sum(at => {
      if is_repeat(@barges, at) { 0 } else { Chart(@spans, @guests).plain_count(@barges[at]) }
    })
  }

  match side {
    :party => sum_once_each(@guests, place => streets.plain_count(@spans, place))
    :barges => {
      chart = Chart(@spans, @guests)
      sum_once_each(@barges, berth => chart.plain_count(berth))
    }
  }
}

// The side that would win if the bell rang now.
pub fn Game.leader(self) -> Side? {
  lead = @plain_total(:barges) - @plain_total(:party)
  if lead > 0 { :party } else if lead < 0 { :barges } else { none }
}

fn Game.is_reunited(self) -> Bool { @guests.all(place => place.is_church()) }

fn Game.are_all_at_sea(self) -> Bool { @barges.all(berth => berth is :at_sea) }

// What it is to be home and to win, said apart from the code that decides it.
pub spec fn is_home(end: Game, side: Side) -> Bool {
  match side {
    :party => every place in end.guests { place == :island(town.church) }
    :barges => every berth in end.barges { berth is :at_sea }
  }
}

pub spec fn has_won(end: Game, side: Side) -> Bool {
  has_rung = end.swings_made == 40 and not is_home(end, :party) and not is_home(end, :barges)
  lead = end.plain_total(:barges) - end.plain_total(:party)
  match side {
    :party => is_home(end, :party) or (has_rung and lead > 0)
    :barges => is_home(end, :barges) or (has_rung and lead < 0)
  }
}

pub fn Game.is_over(self) -> Bool {
  claim result == (is_home(self, :party) or is_home(self, :barges) or @swings_made == 40)

  @is_reunited() or @are_all_at_sea() or @swings_made == 2 * rounds_to_bell
}

pub fn Game.ending(self) -> Ending? {
  claim (result is none) == not @is_over()

  // It names the side that has won, and how. If both were home it would name the party, but no
  // swing leads to that.
  claim (result?.winner() == :party) == has_won(self, :party)
  claim (result?.winner() == :barges) == (has_won(self, :barges) and not is_home(self, :party))
  claim (result == :reunited) == is_home(self, :party)
  claim (result == :all_at_sea) == (is_home(self, :barges) and not is_home(self, :party))

  if not @is_over() { return none }
  if @is_reunited() {
    :reunited
  } else if @are_all_at_sea() {
    :all_at_sea
  } else {
    :bell(@leader())
  }
}

// The bridge just swung can't be swung either way.
pub fn Game.is_locked(self, bridge: Bridge) -> Bool { @last_swing?.bridge == bridge }

// Without this rule, a player could rock one bridge to and fro, and keep it locked until the bell.
pub fn Game.is_taking_back(self, swing: Swing) -> Bool { swing.reverses(@own_last_swing) }

pub fn Game.allows(self, swing: Swing) -> Bool {
  // Nobody swings a bridge once a side is home or the bell has rung.
  claim if is_home(self, :party) or is_home(self, :barges) or @swings_made == 40 { not result }

  // Until then, a swing is only refused for undoing one of the last two.
  spec opposite = Swing { ..swing, spin: if swing.spin is :left { :right } else { :left } }
  claim result
    or @is_over()
    or @last_swing == swing
    or @last_swing == opposite
    or @own_last_swing == opposite

  not (@is_over() or @is_locked(swing.bridge) or @is_taking_back(swing))
}

pub fn Game.has_swing_left(self, side: Side) -> Bool {
  claim result == (not @is_over() and not (side is :party and @swings_made == 39))

  not @is_over() and (side == @turn() or @swings_made + 1 < 2 * rounds_to_bell)
}

// Whether this may be the side's next swing, if any swing before it is made elsewhere.
pub fn Game.allows_next(self, side: Side, swing: Swing) -> Bool {
  claim if side == @turn() { result == @allows(swing) }
  claim every first: Swing {
    if side != @turn() and first.bridge != swing.bridge and @allows(first) {
      @after(first).is_over() or result == @after(first).allows(swing)
    }
  }

  if side == @turn() { return @allows(swing) }
  @has_swing_left(side) and not swing.reverses(@last_swing)
}

// Swings a bridge, and then moves the guests or the barges, whichever side's turn it was.
pub fn Game.after(self, swing: Swing) -> Game {
  require @allows(swing)
  proved require @allows(swing)
  claim terminates
  claim never panics except ["deep recursion"]

  // The bridge changes between street and channel, no other moves, and it can't be swung next.
  claim result.spans.heading(swing.bridge).is_street != @spans.heading(swing.bridge).is_street
  claim every other: Bridge {
    other == swing.bridge or result.spans.heading(other) == @spans.heading(other)
  }

  claim every reply: Swing {
    if result.allows(reply) { reply.bridge != swing.bridge }
  }

  // It turns the way that was asked, and the last two swings are remembered.
  claim result.spans.heading(swing.bridge) == @spans.heading(swing.bridge).turned(swing.spin)
  claim result.last_swing == swing and result.own_last_swing == @last_swing

  // Each guest stays where they are, or steps between a span and an island that it rests on.
  claim every at in 0..guest_count {
    result.guests[at] == @guests[at]
      or streets.is_dry_step(result.spans, @guests[at], result.guests[at])
  }

  // A barge only passes open bridges that have nobody on them, before the turn or after it.
  claim every at in 0..barge_count {
    channels.is_clear_passage(result.spans, @guests, @barges[at], result.barges[at])
  }

  // Only the side that swung moves, and then it's the other's turn.
  claim if @turn() is :party { result.barges == @barges } else { result.guests == @guests }
  claim result.turn() != @turn()

  // Each of that side goes where `walk` or `sail` takes them, over the bridges as they now lie.
  claim every at in 0..guest_count {
    if @turn() is :party { result.guests[at] == streets.walk(result.spans, @guests[at]) }
  }

  claim every at in 0..barge_count {
    if @turn() is :barges {
      result.barges[at] == channels.sail(result.spans, @guests, @barges[at])
    }
  }

  // So none of them is left waiting with a way open.
  claim every at in 0..guest_count {
    if @turn() is :party and result.guests[at] == @guests[at] {
      every way: Place { not streets.is_way_on(result.spans, @guests[at], way) }
    }
  }

  claim every berth in result.barges {
    if @turn() is :barges { channels.is_at_rest(result.spans, result.guests, berth) }
  }

  // There's never a dead heat.
  claim not (is_home(result, :party) and is_home(result, :barges))

  // Every swing brings the bell nearer, and none comes after it.
  claim result.swings_made == @swings_made + 1 and result.swings_made <= 40

  var next = Game {
    ..self,
    last_swing: swing,
    own_last_swing: @last_swing,
    swings_made: @swings_made + 1,
  }

  next.spans.set(swing.bridge, @spans.heading(swing.bridge).turned(swing.spin))
  match @turn() {
    :party => for at, place in @guests { next.guests[at] = streets.walk(next.spans, place) }
    :barges => for at, berth in @barges {
      next.barges[at] = channels.sail(next.spans, @guests, berth)
    }
  }

  next
}

// Whatever the reply is, the bridge stays as it was swung, so the town never goes back to how it
// was.
pub proof fn no_swing_is_undone(game: Game, swing: Swing, reply: Swing) {
  require game.allows(swing), game.after(swing).allows(reply)
  claim game.after(swing).after(reply).spans.heading(swing.bridge).is_street
    != game.spans.heading(swing.bridge).is_street
}

// Nor can the player who swung it put it back on their next turn.
pub proof fn no_swing_is_taken_back(game: Game, swing: Swing, reply: Swing, next: Swing) {
  require game.allows(swing), game.after(swing).allows(reply)
  require game.after(swing).after(reply).allows(next)
  claim game.after(swing).after(reply).after(next).spans.heading(swing.bridge)
    != game.spans.heading(swing.bridge)
}

// Nobody may pass, so nobody may be left without a swing. At most two bridges are ever barred.
pub proof fn some_swing_is_allowed(game: Game) {
  require not game.is_over()
  claim any swing: Swing { game.allows(swing) }

  prove game.allows(Swing { bridge: Bridge { column: 0, row: 0 }, spin: :left })
    or game.allows(Swing { bridge: Bridge { column: 1, row: 0 }, spin: :left })
    or game.allows(Swing { bridge: Bridge { column: 2, row: 0 }, spin: :left })
}
