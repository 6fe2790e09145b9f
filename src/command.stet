// Reads a line that the player typed.
import ./computer { Level }
import ./game { Game, Swing }
import ./settings { Change, Humans }
import ./town { Bridge, Heading, Spin }

pub type Command =
  | swing(Swing)
  | preview(Swing)
  | change(Change)
  | save(name: Text)
  | hint
  | routes
  | map
  | history
  | help
  | quit

pub type Mistake =
  | unknown
  | locked(Bridge)
  | taking_back(Bridge)
  | wrong_way(Bridge, lies_at: Heading)
  | unknown_sides
  | unknown_level

pub fn Mistake.advice(self, now: Game) -> Text {
  match self {
    :unknown => "Type a bridge from A1 to F4 and a way to swing it, such as C2 left, or help."
    :locked(bridge) => "{bridge.name()} was just swung, and is locked for this turn."
    :taking_back(bridge) => "You can't take back your last swing, but {bridge.name()} can swing on."
    :wrong_way(bridge, heading) => {
      spins = Spin.all.filter(spin => now.allows(Swing { bridge, spin }))
      ways = spins.map(spin => "{spin.name} to {heading.turned(spin).glyph}")
      "{bridge.name()} lies {heading.glyph} now. It can swing {ways.join(" or ")}"
    }
    :unknown_sides => "Type play and then party, barges, both or neither."
    :unknown_level => "Type level and then easy, normal or hard."
  }
}

// A way is a spin, or the shape that the span should end up in.
fn parse_way(way: Str, heading: Heading) -> Spin? {
  match way {
    "l" | "left" => :left
    "r" | "right" => :right
    else => Spin.all.first_where(spin => heading.turned(spin).glyph == way)
  }
}

// Reads "c2 left" or "c2/", in lower case.
pub fn parse_swing(text: Str, now: Game) -> Swing {
  claim if succeeds { now.is_over() or now.allows(result) }

  name = text.first_bytes(2)
  bridge = town.bridge_named(name) else fail Mistake.unknown
  if now.is_locked(bridge) { fail Mistake.locked(bridge) }

  heading = now.spans.heading(bridge)
  spin =
    parse_way(text.trim_prefix(name).trim(), heading) else fail Mistake.wrong_way(bridge, heading)
  swing = Swing { bridge, spin }
  if now.is_taking_back(swing) { fail Mistake.taking_back(bridge) }
  swing
}

// What follows this verb, in lower case, or none if the line doesn't begin with that word.
fn words_after(verb: Str, line: [u8]) -> Text? {
  if not (try line.words().first()).equals_no_case_ascii(verb) { return none }
  line.trim()[verb.size..].trim().utf8_lossy().lower_ascii()
}

pub fn parse(line: [u8], now: Game) -> Command {
  claim if succeeds and result is :swing(swing) | :preview(swing) {
    now.is_over() or now.allows(swing)
  }

  if words_after("play", line) is some(name) {
    return :change(:play(Humans.from_name(name) else fail Mistake.unknown_sides))
  }

  if words_after("level", line) is some(name) {
    return :change(:level(Level.from_name(name) else fail Mistake.unknown_level))
  }

  typed = (line.utf8() else fail Mistake.unknown).trim()
  if typed.cut(' ') is (verb, some(name)) and verb.equals_no_case_ascii("save") {
    return :save(name.trim())
  }

  text = typed.lower_ascii()
  if text.strip_prefix("try ") is some(rest) { return :preview(parse_swing(rest.trim(), now)) }

  match text {
    "hint" => :hint
    "routes" => :routes
    "map" => :map
    "history" => :history
    "help" | "?" => :help
    "quit" | "q" => :quit
    else => :swing(parse_swing(text, now))
  }
}
