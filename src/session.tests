// These tests play from positions of their own, so they don't depend on how towns are dealt.
import system { FakeStdin, FakeStdout }
import ./fixtures { above, before_midgame, dawdle, endgame, island, midgame, span, spans }
import ./history { History }

fn transcript(
  start: Game,
  humans: Humans,
  typed: Str,
  level: Level = :normal,
  seed: Int = 0,
) -> Text {
  kept = Record { town: 0, humans, level, played: History(start), comments: Map() }
  var saver = Saver()
  with Stdin = FakeStdin.new(typed), Console = FakeStdout.new() {
    play(kept, random.new(seed), edit saver)
    Console.out.utf8_lossy()
  }
}

// What's printed between the first prompt and the second.
fn answer(start: Game, typed: Str, level: Level = :normal) -> List<Text> {
  printed = transcript(start, :both, "{typed}\n", level)
  lines = printed.lines()
  lines.split_where(line => line.starts_with("Round"))[1].map(line => "{line}")
}

test "the computer plays at the level that was asked for" {
  (level, bridge) = each((Level.normal, "D4"), (:hard, "A2"))
  expect transcript(midgame(), :party, "", level).contains("The Harbormaster swings {bridge} ")
}

test "a typed level holds from the computer's next swing" {
  // Swinging F4 leads to the midgame, in which normal and hard choose differently.
  (level, bridge) = each((Level.normal, "D4"), (:hard, "A2"))
  printed = transcript(before_midgame(), :party, "level {level.name}\nf4 r\n", each(Level.all))
  expect printed.contains("The Harbormaster swings {bridge} ")
}

test "once the sides change, the game is the one that they'd have played from that turn" {
  (start, humans) = (each(before_midgame(), midgame()), each(Humans.all))
  later = "b4 l\nd1 l\n"
  changed = transcript(start, :both, "play {humans.name}\n{later}", :easy)
  (_, rest) = changed.cut_text(report.confirmation(:play(humans)) + "\n")

  // This turn's map has been drawn already.
  map = "\n{picture.draw(start).join("\n")}\n{report.standing(start)}\n"
  (_, direct) = transcript(start, humans, later, :easy).cut_text(legend[2] + "\n")
  expect rest is not none and rest == direct?.trim_prefix(map)
}

test "changes that end where they began leave the game as it was" (changes: List<Change>) {
  var typed = ""
  for change in changes {
    match change {
      :play(humans) => if is_human(humans, :party) { typed.add("play {humans.name}\n") }
      :level(level) => typed.add("level {level.name}\n")
    }
  }

  // The computer swings both before them and after them.
  later = "map\nb4 r\nhistory\nd1 l\nf2 l\n"
  changed =
    transcript(before_midgame(), :party, "b4 l\n{typed}play party\nlevel easy\n{later}", :easy)
  plain = transcript(before_midgame(), :party, "b4 l\n{later}", :easy)
  prompt = plain.find_bytes("Round 2 of") else panic("there was no second prompt")
  expect changed.starts_with(plain[..prompt]) and changed.ends_with("now easy.\n{plain[prompt..]}")
}

test "a watched game is the computer's own choices, one swing a turn, to the end" {
  level = each(Level.all)
  var now = midgame(), rng = random.new(0), told = List<Text>()
  while not now.is_over() {
    if now.turn() is :party { told += picture.draw(now) + [report.standing(now)] }
    swing = computer.choose(now, level, edit rng)
    told += report.turn(now, swing, now.after(swing))
    now = now.after(swing)
  }

  ending = now.ending() else panic("the game is over")
  told += picture.draw(now) + [report.standing(now), report.verdict(ending)]
  printed = transcript(midgame(), :neither, "", level)
  expect printed.lines().filter(line => not line.is_empty())[legend.size..].join("\n")
    == told.join("\n")
}

test "try tells what the swing would do, and the standing after it" {
  start = endgame(spans(:rising, "C2|"), island(2, 1), above("A1"))
  expect report.standing(start) == "Swings still needed: party 1, barges 4."
  expect answer(start, "try c2 left") == [
    "If you do that:",
    `  The Best Man swings C2 to \ (making a street).`,
    "  The Bride steps onto C2.",
    "  Swings still needed: party 0, barges 4.",
  ]
}

test "trying a winning swing gives the verdict, but doesn't end the game" {
  start = endgame(spans(:rising, "C2|"), span("C2"), above("A1"))
  expect transcript(start, :both, "try c2 left\n").lines().last_items(3) == [
    "  The party is together at last. The Best Man wins!",
    "Round 1 of 20. Your swing, Best Man?",
    "The wedding is postponed. Goodbye!",
  ]
}

test "whatever try promises is what the swing then does" (start: Game, swing: Swing) {
  if not start.allows(swing) { return }

  typed = notation.write(start, swing)
  promised = answer(start, "try {typed}")[1..].map(line => "{line.trim()}")
  happened = answer(start, typed).filter(line => not (line.is_empty() or line.starts_with(" ")))
  expect promised == happened
}

test "a hint is the hard level's swing, whatever level the computer plays at" {
  expect answer(midgame(), "hint", each(Level.all))[0]
    .starts_with("The old bridge keeper would swing A2 ")
}

test "a line that isn't a swing costs no turn, and doesn't change the computer's play" {
  start = dawdle(midgame(), 1)
  line =
    each("help", "routes", "map", "hint", "history", "try a1 l", "nonsense", "f3 l", "f4 l", "a1 /")
  seed = each(0..3)
  prompt = "Round 2 of 20. Your swing, Best Man?\n"
  curious = transcript(start, :party, "{line}\nb4 l\n", :easy, seed)
  [opening, _, rest] = curious.split_text(prompt).list() else panic("expected two prompts")
  expect opening + prompt + rest == transcript(start, :party, "b4 l\n", :easy, seed)
}

test "undoing either of the last two swings is refused, with the reason" {
  start = dawdle(midgame(), 1)
  expect answer(start, "f3 l") == ["F3 was just swung, and is locked for this turn."]
  expect answer(start, "f4 l") == ["You can't take back your last swing, but F4 can swing on."]
}

test "play stops as soon as a side is home, however much more is typed" {
  (wait, win, ending) = each((0, "c2 l", game.Ending.reunited), (1, "a4 l", :all_at_sea))
  start = dawdle(endgame(spans(:rising, "C2|"), span("C2"), above("A4")), wait)
  printed = transcript(start, each(Humans.all), "{win}\nb1 l\nc1 l\n")
  expect printed.count(" swings ") == 1
  expect printed.ends_with("{report.verdict(ending)}\n")
}

test "leaving ends the game with no winner" {
  printed = transcript(midgame(), :barges, each("", "quit\na2 l\n"))
  expect printed.ends_with("Your swing, Harbormaster?\nThe wedding is postponed. Goodbye!\n")
  expect not printed.contains(" swings ")
}

test "the help fits the terminal, and its sample record loads" {
  lines = help.lines()
  expect lines.all(line => line.size < 80)

  first = lines.find_where(line => line.trim() == "town 7") else panic("the help has no record")
  expect record.parse(lines[first..first + 7].join("\n")).played.swings.size == 1
}
