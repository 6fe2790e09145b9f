// The computer player. It looks a few swings ahead, and compares both sides' remaining routes.
import random { Rng }
import ./game { Game, Side, Swing, all_swings, has_won, is_home }
import ./repeats { sum_once_each }

// How many swings it looks ahead, and how many of its 48 swings it considers.
pub table Level | depth: Int | breadth: Size {
  easy          | 1          | 12
  normal        | 2          | 48
  hard          | 4          | 48
}

// A swing that a route needs counts for more than the ground that it has left to cover.
const swing_weight = 4
const step_weight = 1
const row_weight = 3

const longest_route = 240  // four barges, which each need 12 swings and 4 rows
const win_score = 10_000
const delay_cost = 125  // for each swing, so that a round outweighs the longest route
const beyond_any_score = 2 * win_score

fn allowed_swings(now: Game) -> List<Swing> {
  claim every swing: Swing { result.has(swing) == now.allows(swing) }
  claim result.size <= 48

  // Without this step, the search for a proof takes most of a minute.
  prove every swing: Swing { all_swings.has(swing) }
  all_swings.filter(swing => now.allows(swing))
}

fn wins_at_once(now: Game, swing: Swing) -> Bool {
  now.allows(swing) and now.after(swing).ending()?.winner() == now.turn()
}

fn route_length(now: Game, side: Side) -> Int {
  claim 0 <= result <= longest_route
  claim if is_home(now, side) { result == 0 }

  ground = match side {
    :party => step_weight * sum_once_each(now.guests, place => place.steps_to_church())
    :barges => row_weight * sum_once_each(now.barges, berth => berth.rows_to_sea())
  }

  swing_weight * now.plain_total(side) + ground
}

// How well the game stands for the side whose turn it is. A sooner win is worth more.
fn score(now: Game) -> Int {
  claim terminates
  claim never panics except ["deep recursion"]
  claim -beyond_any_score < result < beyond_any_score

  // No lead in the routes is as good as a win, or as bad as a loss.
  claim (result > longest_route) == (now.ending()?.winner() == now.turn())
  claim (result < -longest_route) == (now.ending()?.winner() == now.turn().opponent())

  // A win loses a little for each swing made. Before the bell, the routes can only add to it.
  claim if now.ending()?.winner() is not none {
    bonus = result.abs() - (win_score - delay_cost * now.swings_made)
    bonus <= longest_route and (bonus >= 0 or now.swings_made == 40)
  }

  lead = route_length(now, now.turn().opponent()) - route_length(now, now.turn())
  winner = now.ending()?.winner() else return lead
  prize = win_score - delay_cost * now.swings_made
  if winner == now.turn() { lead + prize } else { lead - prize }
}

// However the routes stand, a win is worth more if it comes at least a round sooner. For the loser,
// it's the other way around.
pub proof fn a_sooner_win_is_worth_more(sooner: Game, later: Game, winner: Side) {
  require sooner.ending()?.winner() == winner, later.ending()?.winner() == winner
  require sooner.swings_made + 2 <= later.swings_made
  claim worth_to(winner, sooner) > worth_to(winner, later)
}

spec fn worth_to(side: Side, now: Game) -> Int {
  if now.turn() == side { score(now) } else { -score(now) }
}

// The games that one swing can lead to. A deeper search is quicker if it tries the best first.
fn sequels(now: Game, is_best_first: Bool) -> List<Game> {
  claim every swing: Swing {
    if now.allows(swing) { result.has(now.after(swing)) }
  }

  claim every next in result {
    any swing: Swing { now.allows(swing) and next == now.after(swing) }
  }

  var games = allowed_swings(now).map(swing => now.after(swing))
  if is_best_first { games.sort_by_int(next => score(next)) }
  games
}

// Whether the side whose turn it is can be sure of this score or more after `depth` swings,
// whatever the other does. One side's score is minus the other's, so it needs a swing after which
// the other can't be sure of more than -target.
spec fn can_secure(now: Game, depth: Int, target: Int) -> Bool {
  decreases max(depth, 0)

  if depth <= 0 or now.is_over() { return score(now) >= target }
  any swing: Swing {
    now.allows(swing) and not can_secure(now.after(swing), depth - 1, 1 - target)
  }
}

// Whether it can be sure of that score if it starts with this swing.
spec fn secures(now: Game, swing: Swing, depth: Int, target: Int) -> Bool {
  now.allows(swing) and not can_secure(now.after(swing), depth - 1, 1 - target)
}

// The score after `depth` more swings of best play, held between the floor and the ceiling.
// This is negamax with alpha-beta pruning.
fn search(now: Game, depth: Int, floor: Int, ceiling: Int) -> Int {
  proved require depth >= 0 and -beyond_any_score <= floor < ceiling <= beyond_any_score
  decreases depth
  claim floor <= result <= ceiling
  claim every target in floor + 1..ceiling + 1 {
    can_secure(now, depth, target) == (target <= result)
  }

  if depth == 0 or now.is_over() { return score(now).clamp(floor, ceiling) }

  var best = floor
  games = sequels(now, is_best_first: depth > 1)
  for at, next in games {
    invariant floor <= best < ceiling
    invariant every target in floor + 1..best + 1 { can_secure(now, depth, target) }
    invariant every tried in games[..at] {
      every target in best + 1..ceiling + 1 { can_secure(tried, depth - 1, 1 - target) }
    }

    best = -search(next, depth - 1, -ceiling, -best)
    if best == ceiling { break }
  }

  best
}

// Whether a swing secures every score that the other does.
spec fn is_as_good(now: Game, swing: Swing, other: Swing, depth: Int) -> Bool {
  every target in 1 - beyond_any_score..beyond_any_score {
    if secures(now, other, depth, target) { secures(now, swing, depth, target) }
  }
}

// A side that can secure a score can secure any lower one.
proof fn less_is_secure_too(now: Game, depth: Int, less: Int, more: Int) {
  decreases max(depth, 0)
  require less <= more
  claim if can_secure(now, depth, more) { can_secure(now, depth, less) }

  if depth <= 0 or now.is_over() { return }
  prove every swing: Swing {
    if secures(now, swing, depth, more) { secures(now, swing, depth, less) }
  } by {
    less_is_secure_too(now.after(swing), depth - 1, 1 - more, 1 - less)
  }
}

// This is why the first swing that `best_swing` tries beats the score that it starts from.
proof fn scores_are_bounded(now: Game, depth: Int) {
  decreases max(depth, 0)
  claim can_secure(now, depth, 1 - beyond_any_score)
  claim not can_secure(now, depth, beyond_any_score)

  if depth <= 0 or now.is_over() { return }
  game.some_swing_is_allowed(now)
  prove every swing: Swing {
    if now.allows(swing) {
      can_secure(now.after(swing), depth - 1, 1 - beyond_any_score)
        and not can_secure(now.after(swing), depth - 1, beyond_any_score)
    }
  } by {
    scores_are_bounded(now.after(swing), depth - 1)
  }
}

// The best of these swings. Among equals, it's the one that does the most good straight away.
fn best_swing(now: Game, swings: [Swing], depth: Int) -> Swing {
  require not swings.is_empty()
  proved require every swing in swings { now.allows(swing) }
  proved require depth >= 1
  claim terminates
  claim now.allows(result)
  claim every swing in swings { is_as_good(now, result, swing, depth) }

  var ranked = swings.map(swing => (swing, now.after(swing)))
  ranked.sort_by_int(((_, next)) => score(next))

  var best = ranked[0].0, best_score = -beyond_any_score
  for at, (swing, next) in ranked {
    invariant -beyond_any_score <= best_score < beyond_any_score and now.allows(best)
    invariant every target in 1 - beyond_any_score..best_score + 1 {
      secures(now, best, depth, target)
    }

    invariant every tried in ranked[..at] {
      every target in best_score + 1..beyond_any_score + 1 {
        can_secure(tried.1, depth - 1, 1 - target)
      }
    }

    proof scores_are_bounded(next, depth - 1)
    found = -search(next, depth - 1, -beyond_any_score, -best_score)
    if found > best_score {
      prove every target in 1 - beyond_any_score..found + 1 {
        not can_secure(next, depth - 1, 1 - target)
      } by {
        less_is_secure_too(next, depth - 1, 1 - found, 1 - target)
      }

      best = swing
      best_score = found
    }
  }

  best
}

// Chooses a swing for the side whose turn it is.
pub fn choose(now: Game, level: Level, edit rng: Rng) -> Swing {
  require not now.is_over()
  proved require not now.is_over()
  claim never panics except ["deep recursion"]
  claim now.allows(result)
  claim every swing: Swing {
    if now.allows(swing) and has_won(now.after(swing), now.turn()) {
      has_won(now.after(result), now.turn())
    }
  }

  // Otherwise, normal picks a swing that's best two swings ahead, and hard four.
  claim level is :easy or has_won(now.after(result), now.turn()) or every other: Swing {
    is_as_good(now, result, other, if level is :hard { 4 } else { 2 })
  }

  var swings = allowed_swings(now)
  if swings.first_where(swing => wins_at_once(now, swing)) is some(win) { return win }

  rng.shuffle(edit swings)
  best_swing(now, swings.first_items(level.breadth), level.depth)
}

// Uses up the random numbers that `choose` would, for a swing that has been made already.
pub fn skip_turn(now: Game, edit rng: Rng) {
  var swings = allowed_swings(now)
  if not swings.any(swing => wins_at_once(now, swing)) { rng.shuffle(edit swings) }
}

// Whatever the level, skipping a turn leaves the generator just as playing it does.
pub fn skipping_draws_the_same(now: Game, level: Level, rng: Rng) -> ProofOnly<Bool> {
  proved require not now.is_over()
  claim result

  var chosen = copy rng, skipped = copy rng
  _ = choose(now, level, edit chosen)
  skip_turn(now, edit skipped)
  proof_only(identical(chosen, skipped))
}
