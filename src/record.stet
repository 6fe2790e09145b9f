// A game's record: its settings, opening, swings and comments, and the text that they're kept as.
import ./channels { Berth }
import ./computer { Level }
import ./game { Game, barge_count, guest_count }
import ./history { History }
import ./notation
import ./settings { Change, Humans }
import ./streets { Place }
import ./town { Bridge, Heading, Island, IslandColumn, IslandRow, Spans }

// Comment lines, each with its line feed, by how many of the record's own lines come before them.
// They're bytes, since a comment needn't be UTF-8.
pub type Comments = Map<Int, List<u8>>

pub data Record { town: u64, humans: Humans, level: Level, played: History, comments: Comments }

pub fn Record.apply(edit self, change: Change) {
  // It sets just what was named. The positions hold the turn, the places and the locks.
  claim @played == old @played and @town == old @town and @comments == old @comments
  claim @humans == if change is :play(humans) { humans } else { old @humans }
  claim @level == if change is :level(level) { level } else { old @level }

  match change {
    :play(humans) => @humans = humans
    :level(level) => @level = level
  }
}

// The record as it stood when this round began, without the comments that follow a later swing.
pub fn Record.before_round(self, round: Int) -> Record? {
  claim result?.played == @played.before_round(round)

  var earlier = Record { ..self, played: try @played.before_round(round) }
  line_count = Field.all.size + earlier.played.swings.size
  earlier.comments.retain((lines_before, _) => lines_before <= line_count)
  earlier
}

fn place_name(place: Place) -> Text {
  match place {
    :island(island) => "{island.column + 1},{island.row + 1}"
    :span(bridge) => bridge.name()
  }
}

fn berth_name(berth: Berth) -> Text {
  if berth is :above(bridge) { bridge.name() } else { "sea" }
}

pub fn Record.contents(self) -> List<u8> {
  opening = @played.positions[0]
  glyphs = town.bridges.map(bridge => opening.spans.heading(bridge).glyph)
  var lines: List<Text> = [
    "town {@town}",
    "play {@humans.name}",
    "level {@level.name}",
    "bridges {glyphs.chunks(town.bridge_columns).map(row => row.join("")).join(" ")}",
    "guests {opening.guests.map(place => place_name(place)).join(" ")}",
    "barges {opening.barges.map(berth => berth_name(berth)).join(" ")}",
  ]

  for at, swing in @played.swings { lines.push(notation.write(@played.positions[at], swing)) }

  var contents = List<u8>()
  for at in 0..=lines.size {
    if @comments.get(at) is some(comments) { contents.extend(comments) }
    if lines.get(at) is some(line) { contents.extend("{line}\n") }
  }

  contents
}

// The first line that's wrong. In a record that stops short, it's the one after the last.
pub data BadLine { number: Int, reason: Text }

// The six lines that a record begins with, and what follows the name on each.
table Field | expected: Str {
  town      | "a number"
  play      | "party, barges, both or neither"
  level     | "easy, normal or hard"
  bridges   | `four rows of six, each | / - or \`
  guests    | "four places, such as 4,3 or C2"
  barges    | "four places, such as C2 or sea"
}

type Lines {
  rest: [u8],
  number: Int = 0,
  given: Int = 0,  // how many `next` has returned
  comments: Comments = Map(),
}

// The next line that isn't blank or a comment, trimmed and in lower case. Comments are set aside.
fn Lines.next(edit self) -> Text? {
  loop {
    @number += 1
    if @rest.is_empty() { return none }

    (first, others) = @rest.cut('\n')
    @rest = others else []
    line = first.trim()
    if line.starts_with("#") {
      edit comments = @comments.get_or_insert(@given, [])
      comments.extend(line)
      comments.push('\n')
    } else if not line.is_empty() {
      @given += 1
      return line.utf8_lossy().lower_ascii()
    }
  }
}

fn Lines.refusal(self, reason: Str) -> BadLine { BadLine { number: @number, reason } }

// Reads the next line, which has to be this field's name and then a value.
fn Lines.field<T: Plain>(edit self, field: Field, parse_value: fn(Str) -> T?) -> T {
  if @next() is some(line) and line.words().first() == field.name {
    if parse_value(line.trim_prefix(field.name).trim()) is some(value) { return value }
  }

  fail @refusal("Expected \"{field.name}\" and then {field.expected}")
}

// Reads exactly n words.
fn parse_each<T: Plain, n>(text: Str, parse_word: fn(Str) -> T?) -> [T; n]? {
  var items = [try parse_word(try text.words().first()); n]
  if text.words().count() != n { return none }
  for at, word in text.words().list() { items[at] = try parse_word(word) }
  items
}

fn parse_spans(text: Str) -> Spans? {
  if text.words().count() != town.bridge_rows { return none }
  rows = text.words().list()
  if rows.any(row => row.size != town.bridge_columns) { return none }

  var spans = Spans.all(:rising)
  for bridge in town.bridges {
    glyph = rows[bridge.row][bridge.column]
    spans.set(bridge, try Heading.all.first_where(heading => heading.glyph[0] == glyph))
  }

  spans
}

fn parse_place(word: Str) -> Place? {
  (column, some(row)) = word.cut(',') else return :span(try town.bridge_named(word))
  :island(Island {
    column: try IslandColumn.of((try column.parse_digits(10)) - 1),
    row: try IslandRow.of((try row.parse_digits(10)) - 1),
  })
}

fn parse_berth(word: Str) -> Berth? {
  if word == "sea" { :at_sea } else { :above(try town.bridge_named(word)) }
}

fn parse_opening(edit lines: Lines) -> Game {
  spans = lines.field(:bridges, text => parse_spans(text))
  guests = lines.field(:guests, text => parse_each<Place, guest_count>(text, parse_place))
  if guests.all(place => place.is_church()) {
    fail lines.refusal("The party is already in the church.")
  }

  barges = lines.field(:barges, text => parse_each<Berth, barge_count>(text, parse_berth))
  if barges.all(berth => berth is :at_sea) { fail lines.refusal("The barges are already at sea.") }
  Game(spans, guests, barges)
}

pub fn parse(contents: [u8]) -> Record {
  // The game starts with the Best Man's first swing, and with neither side home.
  claim if succeeds {
    opening = result.played.positions[0]
    opening.swings_made == 0 and not opening.is_over()
  }

  var lines = Lines { rest: contents.strip_prefix("\u{feff}") else contents }
  number = lines.field(:town, text => text.to_u64())
  humans = lines.field(:play, text => Humans.from_name(text))
  level = lines.field(:level, text => Level.from_name(text))

  var played = History(parse_opening(edit lines))
  while lines.next() is some(line) {
    now = played.now()
    if now.is_over() { fail lines.refusal("The game is already over.") }
    swing = notation.parse(line, now) catch bad { fail lines.refusal(bad.advice(now)) }
    played.add(swing else fail lines.refusal("Expected a swing, such as C2 left."))
  }

  Record { town: number, humans, level, played, comments: lines.comments }
}
