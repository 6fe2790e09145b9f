// Reads a line that the player typed.
import ./computer { Level }
import ./game { Game, Swing }
import ./notation { BadSwing }
import ./settings { Change, Humans }

pub type Command =
  | swing(Swing)
  | preview(Swing)
  | change(Change)
  | save(name: Text)
  | hint
  | routes
  | map
  | history
  | help
  | quit

pub type Mistake = unknown | bad_swing(BadSwing) | unknown_sides | unknown_level

pub fn Mistake.advice(self, now: Game) -> Text {
  match self {
    :unknown => "Type a bridge from A1 to F4 and a way to swing it, such as C2 left, or help."
    :bad_swing(bad) => bad.advice(now)
    :unknown_sides => "Type play and then party, barges, both or neither."
    :unknown_level => "Type level and then easy, normal or hard."
  }
}

fn parse_swing(text: Str, now: Game) -> Swing {
  claim if succeeds { now.is_over() or now.allows(result) }

  swing = notation.parse(text, now) catch bad { fail Mistake.bad_swing(bad) }
  swing else fail Mistake.unknown
}

// The words that have something after them. Any blank may follow play or level, and they have their
// own advice if nothing does. Save and try need a space, so with a tab they're unknown commands.
table Verb | word: Str | needs_space: Bool {
  play     | "play"    | false
  level    | "level"   | false
  save     | "save"    | true
  preview  | "try"     | true
}

// The verb that a line begins with, in any case, and the rest of the line, trimmed.
fn split_verb(line: [u8]) -> (Verb, [u8])? {
  word = try line.words().first()
  verb = try Verb.all.first_where(each => word.equals_no_case_ascii(each.word))
  rest = line.trim()[word.size..]
  if verb.needs_space and not rest.starts_with(" ") { return none }
  (verb, rest.trim())
}

// A setting that isn't UTF-8 gets the same advice as any other that's unknown.
fn setting_name(typed: [u8]) -> Text { typed.utf8_lossy().lower_ascii() }

fn as_text(typed: [u8]) -> Str { typed.utf8() else fail Mistake.unknown }

pub fn parse(line: [u8], now: Game) -> Command {
  claim if succeeds and result is :swing(swing) | :preview(swing) {
    now.is_over() or now.allows(swing)
  }

  if split_verb(line) is some((verb, rest)) {
    return match verb {
      :play => :change(:play(Humans.from_name(setting_name(rest)) else fail Mistake.unknown_sides))
      :level => :change(:level(Level.from_name(setting_name(rest)) else fail Mistake.unknown_level))
      :save => :save(as_text(rest))
      :preview => :preview(parse_swing(as_text(rest).lower_ascii(), now))
    }
  }

  text = as_text(line).trim().lower_ascii()
  match text {
    "hint" => :hint
    "routes" => :routes
    "map" => :map
    "history" => :history
    "help" | "?" => :help
    "quit" | "q" => :quit
    else => :swing(parse_swing(text, now))
  }
}
