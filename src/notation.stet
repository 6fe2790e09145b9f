// The written form of a swing, which is the same at the prompt, in the history and in a record.
import ./game { Game, Swing }
import ./town { Bridge, Heading, Spin }

// Gives the bridge and the shape that it's swung to, as in "C2 /".
pub fn write(now: Game, swing: Swing) -> Text {
  "{swing.bridge.name()} {now.spans.heading(swing.bridge).turned(swing.spin).glyph}"
}

// Why a bridge can't be swung as written.
pub type BadSwing = locked(Bridge) | taking_back(Bridge) | wrong_way(Bridge, lies_at: Heading)

pub fn BadSwing.advice(self, now: Game) -> Text {
  match self {
    :locked(bridge) => "{bridge.name()} was just swung, and is locked for this turn."
    :taking_back(bridge) => "You can't take back your last swing, but {bridge.name()} can swing on."
    :wrong_way(bridge, heading) => {
      spins = Spin.all.filter(spin => now.allows(Swing { bridge, spin }))
      ways = spins.map(spin => "{spin.name} to {heading.turned(spin).glyph}")
      "{bridge.name()} lies {heading.glyph} now. It can swing {ways.join(" or ")}"
    }
  }
}

// A way is a spin, or the shape that the span should end up in.
fn parse_way(way: Str, heading: Heading) -> Spin? {
  match way {
    "l" | "left" => :left
    "r" | "right" => :right
    else => Spin.all.first_where(spin => heading.turned(spin).glyph == way)
  }
}

// Reads "c2 left" or "c2/", in lower case. Returns none if the text doesn't begin with a bridge.
pub fn parse(text: Str, now: Game) -> Swing? {
  claim if succeeds and result is some(swing) { now.is_over() or now.allows(swing) }

  name = text.first_bytes(2)
  bridge = try town.bridge_named(name)
  if now.is_locked(bridge) { fail BadSwing.locked(bridge) }

  heading = now.spans.heading(bridge)
  spin =
    parse_way(text.trim_prefix(name).trim(), heading) else fail BadSwing.wrong_way(bridge, heading)
  swing = Swing { bridge, spin }
  if now.is_taking_back(swing) { fail BadSwing.taking_back(bridge) }
  swing
}
