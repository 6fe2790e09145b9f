import ./channels { Berth }
import ./fixtures { above, dawdle, endgame, island, left, midgame, right, span, spans }
import ./streets { Place }
import ./town

fn reply(now: Game, level: Level, seed: Int = 1) -> Game {
  require not now.is_over()

  var rng = random.new(seed)
  now.after(choose(now, level, edit rng))
}

test "the computer brings the last guest home" {
  now = endgame(spans(:rising, "C2|"), span("C2"), above("A4"))
  expect reply(now, each(Level.all), each(1..9)).ending() == :reunited
}

test "the computer gets the last barge to sea" {
  now = dawdle(endgame(spans(:rising, "B3| B4-"), island(0, 0), above("A3")), 1)
  expect reply(now, each(Level.all), each(1..9)).ending() == :all_at_sea
}

test "the computer takes a win at the bell" {
  now = dawdle(endgame(spans(:rising), island(2, 1), above("A3")), 39)
  expect now.leader() is none
  expect reply(now, each(Level.all), each(1..9)).ending() == :bell(:barges)
}

test "the computer leaves the locked bridge alone, even when that would win" {
  now = endgame(spans(:rising, "A4|"), island(0, 0), above("A4")).after(right("A4"))
  expect reply(now, each(Level.all)).barges[0] == above("A4")
}

test "the computer swings the bride away from the church door" {
  now = dawdle(endgame(spans(:rising, `C2\`), island(2, 1), above("A1")), 1)
  expect reply(now, each(:normal, :hard)).is_locked(fixtures.bridge("C2"))
}

test "the computer shuts a channel that the last barge is about to run" {
  now = endgame(spans(:rising, "A2| A3| A4|"), island(2, 1), above("A1"))
  blocked = reply(now, each(:normal, :hard))
  expect not allowed_swings(blocked).any(swing => wins_at_once(blocked, swing))
}

test "a score weighs both sides' swings and the ground that they have left" {
  guests = [island(2, 1), island(1, 0), island(2, 1), island(3, 2)]
  now = Game(spans(:rising), guests, [above("A1"), above("A1"), above("C4"), :at_sea])
  party = 4 * (2 + 4) + (2 + 4)
  barges = 4 * (4 + 1) + 3 * (4 + 1)
  expect score(now) == barges - party
  expect score(dawdle(now, 1)) == party - barges
}

test "a sooner win is worth more" {
  start = endgame(spans(:rising, "C2|"), span("C2"), above("A4"))
  (wait, win) = each((0, left("C2")), (36, left("C2")), (1, left("A4")), (37, left("A4")))

  // After a winning swing it's the loser's turn, so these scores are the loser's.
  sooner = score(dawdle(start, wait).after(win))
  later = score(dawdle(start, wait + 2).after(win))
  expect sooner < later < -longest_route
}

// A slow model, with no pruning and no ordering.
fn minimax(now: Game, depth: Int) -> Int {
  if depth == 0 or now.is_over() { return score(now) }
  -allowed_swings(now).map(swing => minimax(now.after(swing), depth - 1)).sorted()[0]
}

test "pruning doesn't change the score" (
  layout: town.Spans,
  guests: [Place; 4],
  barges: [Berth; 4],
) {
  now = Game(layout, guests, barges)
  expect search(now, 2, -beyond_any_score, beyond_any_score) == minimax(now, 2)
}

// The swings that the slow model likes best, and of those, the ones that do the most good at once.
fn best_by_model(now: Game, swings: [Swing], depth: Int) -> List<Swing> {
  by_rank =
    swings.group_by(swing => (minimax(now.after(swing), depth - 1), score(now.after(swing))))
  by_rank[by_rank.keys().sorted()[0]]
}

test "the swing that the computer picks is one that the slow model likes best" (now: Game) {
  if now.is_over() { return }
  swings = allowed_swings(now)
  for depth in [1, 2] {
    expect best_by_model(now, swings, depth).has(best_swing(now, swings, depth))
  }
}

// The model takes too long to try every first swing at this depth, so it judges each depth's pick.
test "four swings ahead, the computer finds a better swing than any shorter look does" {
  set_time_limit(120s)
  now = midgame()
  swings = allowed_swings(now)
  found = search(now, 4, -beyond_any_score, beyond_any_score)
  expect found == -minimax(now.after(best_swing(now, swings, 4)), 3)
  for pick in Set.of([1, 2, 3].map(depth => best_swing(now, swings, depth))) {
    expect found > -minimax(now.after(pick), 3)
  }
}

test "hard sees what normal misses, and easy overlooks some swings altogether" {
  now = midgame()
  expect reply(now, :hard).is_locked(fixtures.bridge("A2"))

  seeds = List.filled_by(20, seed => seed)
  obvious = fixtures.bridge("D4")
  expect seeds.all(seed => reply(now, :normal, seed).is_locked(obvious))
  expect 0 < seeds.count(seed => reply(now, :easy, seed).is_locked(obvious)) < seeds.size
}

fn expect_same_draws(now: Game, level: Level, seed: Int) {
  var chosen = random.new(seed), skipped = random.new(seed)
  _ = choose(now, level, edit chosen)
  skip_turn(now, edit skipped)
  expect chosen.next() == skipped.next()
}

test "skipping a turn uses the same random numbers as choosing" (now: Game, seed: Int) {
  if not now.is_over() { expect_same_draws(now, :easy, seed) }
}

test "skipping a turn draws what choosing does at every level, even with a win to take" {
  now = each(midgame(), endgame(spans(:rising, "C2|"), span("C2"), above("A4")))
  expect_same_draws(now, each(Level.all), 1)
}
