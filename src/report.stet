// Puts a game into words: what a turn did, how the routes stand, and how it ended.
import ./channels { Berth }
import ./counts
import ./game { Ending, Game, Guest, Side, Swing }
import ./history { History }
import ./notation
import ./settings { Change }
import ./town { Bridge, Corner, Island }

pub table player(side: Side) -> Str {
  :party  => "Best Man"
  :barges => "Harbormaster"
}

// Gives "Bride steps", or "Bride, Groom and Piper step".
fn guests_do(guests: [Guest], one: Str, many: Str) -> Text {
  "{names(guests)} {if guests.size == 1 { one } else { many }}"
}

fn names(guests: [Guest]) -> Text {
  var titles = guests.map(guest => guest.title)
  last = titles.pop() else panic("a group has at least one guest")
  if titles.is_empty() { last } else { "{titles.join(", ")} and {last}" }
}

fn landing(bridge: Bridge, island: Island) -> Text {
  if island == town.church { return "off {bridge.name()} into the church!" }
  corner = Corner.all.first_where(each => bridge.island_at(each) == island)
    else panic("a span only reaches the islands at its corners")
  "off {bridge.name()} to the {corner.name}."
}

fn steps(before: Game, after: Game) -> List<Text> {
  var lines = List<Text>()
  journeys = Guest.all.group_by(guest => (before.place_of(guest), after.place_of(guest)))
  for journey, guests in journeys {
    way = match journey {
      (:island(_), :span(bridge)) => "onto {bridge.name()}."
      (:span(bridge), :island(island)) => landing(bridge, island)
      else => continue
    }

    lines.push("The {guests_do(guests, "steps", "step")} {way}")
  }

  lines
}

fn voyages(before: Game, after: Game) -> List<Text> {
  var convoys = Map<(Bridge, Berth), Int>()
  for at, from in before.barges {
    if from is :above(bridge) and after.barges[at] != from {
      convoys.increment((bridge, after.barges[at]))
    }
  }

  convoys.map(((entry, to), count) => {
    subject = if count == 1 { "A barge sails" } else { "{count} barges sail" }
    reach = if to is :above(bridge) { "as far as {bridge.name()}." } else { "and out to sea!" }
    "{subject} through {entry.name()} {reach}"
  })
}

// What happened on the turn that took the game from `before` to `after`.
pub fn turn(before: Game, swing: Swing, after: Game) -> List<Text> {
  heading = after.spans.heading(swing.bridge)
  effect = if heading.is_street { "making a street" } else { "opening a channel" }
  var lines: List<Text> = [
    "The {player(before.turn())} swings {swing.bridge.name()} to {heading.glyph} ({effect}).",
  ]

  riders = Guest.all.filter(guest => before.place_of(guest) == :span(swing.bridge))
  if not riders.is_empty() {
    hold_up = if heading.is_street { "" } else { ", so no barge may pass" }
    lines.push("The {guests_do(riders, "rides", "ride")} around with it{hold_up}.")
  }

  lines + steps(before, after) + voyages(before, after)
}

fn totals(now: Game) -> Text {
  "party {counts.shown_total(now, :party)}, barges {counts.shown_total(now, :barges)}"
}

pub fn standing(now: Game) -> Text { "Swings still needed: {totals(now)}." }

// A line for each swing, with the standing after it.
pub fn swings_so_far(played: History) -> List<Text> {
  if played.swings.is_empty() { return ["No swings yet."] }

  List.filled_by(played.swings.size, at => {
    (before, after) = (played.positions[at], played.positions[at + 1])
    swing = notation.write(before, played.swings[at])
    "Round {before.round()}, {player(before.turn())}: {swing} ({totals(after)})"
  })
}

fn need(swings: Int) -> Text {
  if swings == 0 { "the way is clear" } else { swings.with_noun("swing", "swings") }
}

// A line for each group of guests or barges, with the swings that its route needs.
pub fn routes(now: Game) -> List<Text> {
  party = Guest.all.group_by(guest => now.place_of(guest)).map((place, guests) => {
    if place.is_church() { return "{names(guests)}: in the church" }
    aboard = if place is :span(bridge) { " on {bridge.name()}" } else { "" }
    "{names(guests)}{aboard}: {need(counts.shown_for_guest(now, place))}"
  })

  west_to_east = now.barges.sorted_by(berth => if berth is :above(bridge) {
    Int(bridge.column)
  } else {
    town.bridge_columns
  })

  fleet = west_to_east.group_by(berth => berth).map((berth, barges) => {
    group = barges.size.with_noun("barge", "barges")
    match berth {
      :at_sea => "{group}: at sea"
      :above(bridge) => "{group} above {bridge.name()}: {need(counts.shown_for_barge(now, berth))}"
    }
  })

  party + fleet + [standing(now)]
}

pub fn confirmation(change: Change) -> Text {
  match change {
    :play(:party) => "You now play the Best Man."
    :play(:barges) => "You now play the Harbormaster."
    :play(:both) => "You now play both sides."
    :play(:neither) => "The computer now plays both sides."
    :level(level) => "The computer's level is now {level.name}."
  }
}

pub table verdict(ending: Ending) -> Str {
  :reunited            => "The party is together at last. The Best Man wins!"
  :all_at_sea          => "The last barge has caught the tide. The Harbormaster wins!"
  :bell(some(:party))  => "DONG! The bell rings with the party ahead. The Best Man wins!"
  :bell(some(:barges)) => "DONG! The bell rings with the barges ahead. The Harbormaster wins!"
  :bell(none)          => "DONG! The bell rings with both sides level. It's a draw."
}
