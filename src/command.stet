// Reads a line that the player typed.
import ./computer { Level }
import ./game { Game, Swing }
import ./notation { BadSwing }
import ./settings { Change, Humans }

pub type Command =
  | swing(Swing)
  | preview(Swing)
  | change(Change)
  | save(name: Text)
  | hint
  | routes
  | map
  | history
  | help
  | quit

pub type Mistake = unknown | bad_swing(BadSwing) | unknown_sides | unknown_level

pub fn Mistake.advice(self, now: Game) -> Text {
  match self {
    :unknown => "Type a bridge from A1 to F4 and a way to swing it, such as C2 left, or help."
    :bad_swing(bad) => bad.advice(now)
    :unknown_sides => "Type play and then party, barges, both or neither."
    :unknown_level => "Type level and then easy, normal or hard."
  }
}

fn parse_swing(text: Str, now: Game) -> Swing {
  claim if succeeds { now.is_over() or now.allows(result) }

  swing = notation.parse(text, now) catch bad { fail Mistake.bad_swing(bad) }
  swing else fail Mistake.unknown
}

// What follows this verb, in lower case, or none if the line doesn't begin with that word.
fn words_after(verb: Str, line: [u8]) -> Text? {
  if not (try line.words().first()).equals_no_case_ascii(verb) { return none }
  line.trim()[verb.size..].trim().utf8_lossy().lower_ascii()
}

pub fn parse(line: [u8], now: Game) -> Command {
  claim if succeeds and result is :swing(swing) | :preview(swing) {
    now.is_over() or now.allows(swing)
  }

  if words_after("play", line) is some(name) {
    return :change(:play(Humans.from_name(name) else fail Mistake.unknown_sides))
  }

  if words_after("level", line) is some(name) {
    return :change(:level(Level.from_name(name) else fail Mistake.unknown_level))
  }

  typed = (line.utf8() else fail Mistake.unknown).trim()
  if typed.cut(' ') is (verb, some(name)) and verb.equals_no_case_ascii("save") {
    return :save(name.trim())
  }

  text = typed.lower_ascii()
  if text.strip_prefix("try ") is some(rest) { return :preview(parse_swing(rest.trim(), now)) }

  match text {
    "hint" => :hint
    "routes" => :routes
    "map" => :map
    "history" => :history
    "help" | "?" => :help
    "quit" | "q" => :quit
    else => :swing(parse_swing(text, now))
  }
}
