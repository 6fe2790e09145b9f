// wedding [--play SIDE] [--level LEVEL] [--town NUMBER | --load FILE [--round N]] [--save FILE]
import cli
import file_changes
import io
import random
import ./computer { Level }
import ./deal
import ./history { History }
import ./record { Record }
import ./saving { Saver }
import ./session
import ./settings { Humans }

const random_towns = 100_000  // few enough that a number is easy to type again

// Swing Bridge Wedding: reunite the party, or get the barges to sea.
data Options {
  play: Humans?,    // your side: party, unless a record says otherwise
  level: Level?,    // how well the computer plays: normal, unless a record says otherwise
  town: u64?,       // which town to play in, or else a random one
  load: cli.File?,  // carry on the game in this record (type help in a game for its form)
  round: Int?,      // with --load, go back to the start of this round
  save: cli.File?,  // keep the game's record in this file, after every swing
}
  where town is none or load is none, "--town can't be used with --load",
    round is none or load is not none, "--round needs --load"

Options is cli.Cli {
  play as "--play",
  level as "--level",
  town as "--town NUMBER",
  load as "--load FILE",
  round as "--round N",
  save as "--save FILE"
}

// A file is only written in the two ways that are all or nothing, and that look before they write.
claim never uses files except [files.read, io.save_new, file_changes.Snapshot.replace_if_unchanged]

data CannotLoad { reason: Text }

fn load(file: cli.File, round: Int?, edit saver: Saver) -> Record {
  contents = io.read(file.path()) catch e { fail CannotLoad { reason: "{e.reason}." } }
  loaded = record.parse(contents) catch bad {
    fail CannotLoad { reason: "line {bad.number}: {bad.reason}" }
  }

  // Saving a game that has gone back would lose its later swings, so that file isn't adopted.
  if round is some(number) {
    return loaded.before_round(number)
      else fail CannotLoad { reason: "the game didn't reach round {number}." }
  }

  saver.adopt(file.path(), contents)
  loaded
}

fn give_up(reason: Str) -> u8 {
  io.print_error("wedding: {reason}")
  1
}

fn main() -> u8 {
  // The sides and the level are the command line's, or else the record's, or else the usual ones.
  claim before session.play(start, _, _, _) {
    any cli.read<Options>(_, _, _, _, _) returned asked {
      if asked.load is none {
        start.humans == (asked.play else :party) and start.level == (asked.level else :normal)
      } else {
        any record.parse(_) returned kept {
          start.humans == (asked.play else kept.humans)
            and start.level == (asked.level else kept.level)
        }
      }
    }
  }

  // No file is adopted but the one that was loaded, and that only without --round.
  claim before Saver.adopt(_, path, _) {
    any cli.read<Options>(_, _, _, _, _) returned asked {
      asked.round is none and asked.load is some(file) and identical(path, file.path())
    }
  }

  options = cli.read<Options>("wedding") catch e { return cli.report(e) }
  var saver = Saver(), loaded: Record? = none
  if options.load is some(file) {
    loaded = load(file, options.round, edit saver) catch e {
      return give_up("Can't load {file.text()}: {e.reason}")
    }
  }

  // A loaded game's town is dealt too, since the computer draws on from where the deal left off.
  number = loaded?.town else options.town else u64(Random.below(random_towns))
  var rng = random.new(number)
  dealt = deal.even_town(edit rng)
  start = Record {
    town: number,
    humans: options.play else loaded?.humans else :party,
    level: options.level else loaded?.level else :normal,
    played: loaded?.played else History(dealt),
    comments: loaded?.comments else Map(),
  }

  if options.save is some(file) {
    saver.start(file.text(), file.path(), start.contents()) catch refusal {
      return give_up(refusal.message())
    }
  }

  Console.print("SWING BRIDGE WEDDING, town {number}")
  session.play(start, rng, edit saver, is_loaded: loaded is not none) catch e {
    return io.report(1, "wedding: {e}")
  }

  0
}
