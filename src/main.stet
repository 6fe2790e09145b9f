// wedding [--play SIDE] [--level LEVEL] [--town NUMBER] [--save FILE]
import cli
import io
import random
import ./computer { Level }
import ./deal
import ./history { History }
import ./record { Humans, Record }
import ./saving { Saver }
import ./session

const random_towns = 100_000  // few enough that a number is easy to type again

// Swing Bridge Wedding: reunite the party, or get the barges to sea.
data Options {
  play: Humans = :party,   // your side
  level: Level = :normal,  // how well the computer plays
  town: u64?,              // which town to play in, or else a random one
  save: cli.File?,         // keep the game's record in this file, after every swing
}

Options is cli.Cli {
  play as "--play", level as "--level", town as "--town NUMBER", save as "--save FILE"
}

fn give_up(reason: Str) -> u8 {
  io.print_error("wedding: {reason}")
  1
}

fn main() -> u8 {
  claim before session.play(start, _, _) {
    any cli.read<Options>(_, _, _, _, _) returned asked {
      start.humans == asked.play and start.level == asked.level
    }
  }

  options = cli.read<Options>("wedding") catch e { return cli.report(e) }
  number = options.town else u64(Random.below(random_towns))
  var rng = random.new(number), saver = Saver()
  played = History(deal.even_town(edit rng))
  start = Record { town: number, humans: options.play, level: options.level, played }
  if options.save is some(file) {
    saver.start(file.text(), file.path(), start.text()) catch refusal {
      return give_up(refusal.message())
    }
  }

  Console.print("SWING BRIDGE WEDDING, town {number}")
  session.play(start, edit rng, edit saver) catch e { return io.report(1, "wedding: {e}") }

  0
}
