// Plays one game at the terminal, a whole line at a time.
import io
import random { Rng }
import system
import ./command
import ./computer { Level }
import ./game { Game, Side, Swing, rounds_to_bell }
import ./history { History }
import ./notation
import ./picture
import ./record { Record }
import ./report
import ./saving { Saver }
import ./settings { Change, Humans, is_human }

const help: Str = embed "help.txt"

const legend = [
  `Guests B G V P head for the church /+\ and barges [1] for the sea.`,
  `Bridges that lie / or \ are streets, | or - are channels, and (o) is locked.`,
  `To swing one, type c2 left or c2 right. Type help for the rules.`,
]

fn print_lines(lines: [Text], indent: Str = "") {
  for line in lines { Console.print("{indent}{line}") }
}

fn show(now: Game) {
  Console.print("")
  print_lines(picture.draw(now))
  Console.print(report.standing(now))
}

fn show_history(kept: Record) { print_lines(report.swings_so_far(kept.played), indent: "  ") }

fn preview(now: Game, swing: Swing) {
  proved require now.allows(swing)
  claim before report.standing(shown) { shown == now.after(swing) }

  next = now.after(swing)
  Console.print("If you do that:")
  print_lines(report.turn(now, swing, next) + [report.standing(next)], indent: "  ")
  if next.ending() is some(ending) { Console.print("  {report.verdict(ending)}") }
}

// A hint has a generator of its own, so that asking for one doesn't change the computer's play.
fn hint(now: Game) {
  require not now.is_over()

  var rng = random.new(0)
  swing = computer.choose(now, :hard, edit rng)
  Console.print("The old bridge keeper would swing {notation.write(now, swing)}")
}

// The player may save wherever they could with any other program.
fn save(kept: Record, name: Str, edit saver: Saver) {
  saver.start(name, system.any_path(name), kept.contents()) catch refusal {
    return Console.print(refusal.message())
  }

  Console.print("Saving to {name}.")
}

// Play goes on even if the file in use can't be saved.
fn keep_saved(kept: Record, edit saver: Saver) {
  saver.keep_current(kept.contents()) catch refusal { Console.print(refusal.message()) }
}

// Whatever alters the record.
type Action = swing(Swing) | change(Change)

// Answers commands until the player makes a swing or changes a setting. Returns none if they leave.
fn ask(kept: Record, edit input: io.Reader, edit saver: Saver) -> Action? {
  require not kept.played.now().is_over()
  claim if succeeds and result is some(:swing(swing)) { kept.played.now().allows(swing) }

  now = kept.played.now()
  loop {
    Console.print(
      "Round {now.round()} of {rounds_to_bell}. Your swing, {report.player(now.turn())}?"
    )
    line = try input.read_line()
    typed = command.parse(line, now) catch mistake {
      Console.print(mistake.advice(now))
      continue
    }

    match typed {
      :swing(swing) => return :swing(swing)
      :change(change) => return :change(change)
      :preview(swing) => preview(now, swing)
      :save(name) => save(kept, name, edit saver)
      :hint => hint(now)
      :routes => print_lines(report.routes(now), indent: "  ")
      :map => show(now)
      :history => show_history(kept)
      :help => Console.print(help)
      :quit => return none
    }
  }
}

// What the person or the computer does next on this turn. Returns none if the person leaves.
fn next_action(kept: Record, edit rng: Rng, edit input: io.Reader, edit saver: Saver) -> Action? {
  require not kept.played.now().is_over()
  claim if succeeds and result is some(:swing(swing)) { kept.played.now().allows(swing) }

  now = kept.played.now()
  if is_human(kept.humans, now.turn()) { return ask(kept, edit input, edit saver) }
  :swing(computer.choose(now, kept.level, edit rng))
}

fn make_swing(edit kept: Record, swing: Swing, edit saver: Saver) {
  proved require kept.played.now().allows(swing)

  before = kept.played.now()
  kept.played.add(swing)
  print_lines(report.turn(before, swing, kept.played.now()))
  keep_saved(kept, edit saver)
}

fn change_setting(edit kept: Record, change: Change, edit saver: Saver) {
  kept.apply(change)
  Console.print(report.confirmation(change))
  keep_saved(kept, edit saver)
}

// A person sees the map before each of their turns. If nobody is playing, it's drawn once a round.
fn is_map_due(humans: Humans, turn: Side) -> Bool {
  if humans is :neither { turn is :party } else { is_human(humans, turn) }
}

// Draws the map if it's due. A change of setting begins no turn, so that never draws it again.
fn begin_turn(kept: Record) {
  now = kept.played.now()
  if not now.is_over() and is_map_due(kept.humans, now.turn()) { show(now) }
}

fn introduce(start: Record, is_loaded: Bool) {
  for line in legend { Console.print(line) }
  if is_loaded { show_history(start) }
}

// Gives the last map and the verdict, unless the player left before the end.
fn conclude(end: Game) {
  ending = end.ending() else return Console.print("The wedding is postponed. Goodbye!")
  show(end)
  Console.print(report.verdict(ending))
}

// The generator as it would be if the game so far had been played with these settings.
fn catch_up(kept: Record, opening_rng: Rng) -> Rng {
  var rng = copy opening_rng
  for position in kept.played.positions[..kept.played.swings.size] {
    if not is_human(kept.humans, position.turn()) { computer.skip_turn(position, edit rng) }
  }

  rng
}

// Whether these are the settings that the latest change left, or else that the game started with.
spec fn is_in_force(start: Record, humans: Humans, level: Level) -> Bool {
  if Record.apply called {
    last Record.apply(changed) returned _ and changed.humans == humans and changed.level == level
  } else {
    start.humans == humans and start.level == level
  }
}

spec fn has_made_latest_change() -> Bool {
  every change: Change {
    not (last ask returned some(:change(change))) or last Record.apply(_, change) returned _
  }
}

pub fn play(start: Record, opening_rng: Rng, edit saver: Saver, is_loaded: Bool = false) {
  // A setting only changes as the player just asked, and the other one stays in force.
  claim before Record.apply(kept, change) {
    last ask returned some(:change(change)) and is_in_force(start, kept.humans, kept.level)
  }

  // No change is dropped, or put off until after another prompt or swing.
  claim before ask(_, _, _) { has_made_latest_change() }
  claim before History.add(_, _) { has_made_latest_change() }

  // The computer plays at the level in force. On a person's turn it only gives hints.
  claim before computer.choose(position, strength, _) {
    every humans: Humans, level: Level {
      if is_in_force(start, humans, level) {
        strength == if is_human(humans, position.turn()) { Level.hard } else { level }
      }
    }
  }

  // On a side that a person plays, the only swing made is the one that they gave for that position.
  // On any other, it's the one that the computer chose there.
  claim before History.add(played, swing) {
    every humans: Humans, level: Level {
      if is_in_force(start, humans, level) {
        if is_human(humans, played.now().turn()) {
          last ask(asked) returned some(:swing(swing)) and asked.played.now() == played.now()
        } else {
          last computer.choose(played.now(), level) returned swing
        }
      }
    }
  }

  introduce(start, is_loaded)
  begin_turn(start)

  var kept = start, rng = catch_up(start, opening_rng), input = io.stdin()
  while not kept.played.now().is_over() {
    invariant is_in_force(start, kept.humans, kept.level) and has_made_latest_change()

    action = next_action(kept, edit rng, edit input, edit saver) else break
    match action {
      :swing(swing) => {
        make_swing(edit kept, swing, edit saver)
        begin_turn(kept)
      }
      :change(change) => {
        change_setting(edit kept, change, edit saver)

        // A record only has the latest sides, so this has to go on as it would once loaded.
        rng = catch_up(kept, opening_rng)
      }
    }
  }

  conclude(kept.played.now())
}
