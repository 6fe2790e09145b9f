import ./fixtures { above, island, left, right, span, spans }
import ./game { Swing }

const sample: List<Text> = [
  "town 7",
  "play party",
  "level normal",
  `bridges \/\/\/ /\\//\ -///|- /-|\/\`,
  "guests 1,1 7,3 6,1 5,5",
  "barges B1 C1 D1 E1",
  "C2 -",
  "C1 -",
]

// The sample, with one line replaced.
fn sample_with(number: Int, line: Str) -> Text {
  var lines = copy sample
  lines[number - 1] = line
  lines.join("\n")
}

fn refusal(contents: [u8]) -> BadLine {
  _ = parse(contents) catch bad { return bad }
  panic("the record was accepted")
}

test "a record gives the settings, the opening and the swings" {
  text = sample.join("\n") + "\n"
  kept = parse(text)
  layout = spans(:rising, `A1\ C1\ E1\ B2\ C2\ F2\ A3- E3| F3- B4- C4| D4\ F4\`)
  guests = [island(0, 0), island(6, 2), island(5, 0), island(4, 4)]
  barges = [above("B1"), above("C1"), above("D1"), above("E1")]
  expect (kept.town, kept.humans, kept.level) == (7, :party, :normal)
  expect kept.played.positions[0] == Game(layout, guests, barges)
  expect kept.played.swings == [left("C2"), left("C1")]
  expect kept.contents() == text.bytes
}

test "whatever is written reads back the same" (
  number: u64,
  humans: Humans,
  level: Level,
  layout: Spans,
  guests: [Place; 4],
  barges: [Berth; 4],
  swings: List<Swing>,
) {
  var played = History(Game(layout, guests, barges))
  for swing in swings {
    if played.now().allows(swing) { played.add(swing) }
  }

  kept = Record { town: number, humans, level, played, comments: Map() }
  if played.positions[0].is_over() {
    expect parse(kept.contents()) fails BadLine { number: 5 | 6, .. }
  } else {
    expect parse(kept.contents()) == kept
  }
}

test "reading ignores case, spaces and blank lines, sets comments aside, and takes any swing" {
  loose = concat([
    "\u{feff}# A puzzle\r\n\r\n  TOWN \t 7 \r\nPlay Party\nlevel  NORMAL\n  # caf",
    [0xe9],
    "\n{sample[3].replace(" ", "  ")}\nguests 1,1  7,3 6,1 5,5\nbarges b1 c1 d1 e1\n \n",
    each("c2l", "C2  LEFT", " c2- ", "c2 L"),
    "\nc1 left",
  ])
  comments = Map.of_pairs([(0, concat(["# A puzzle\n"])), (3, concat(["# caf", [0xe9], "\n"]))])
  expect parse(loose) == Record { ..parse(sample.join("\n")), comments }
}

test "guests may open on spans and in the church, and barges anywhere" {
  text = (sample[..4] + ["guests 4,3 c2 C2 7,5", "barges sea c2 SEA f4"]).join("\n")
  opening = parse(text).played.now()
  expect opening.guests == [:island(town.church), span("C2"), span("C2"), island(6, 4)]
  expect opening.barges == [:at_sea, above("C2"), :at_sea, above("F4")]
}

test "a malformed line is refused by its number" {
  (number, line) = each(
    (1, "town"),
    (1, "town7"),
    (1, "town -1"),
    (1, "town 7 8"),
    (1, "town 18446744073709551616"),
    (1, "play party"),
    (2, "play vicar"),
    (2, "play party # me"),
    (3, "level 3"),
    (4, "bridges ////// ////// //////"),
    (4, "bridges ////// ////// ////// ////// //////"),
    (4, "bridges ///// /////// ////// //////"),
    (4, "bridges ////// ////// ////// /////o"),
    (4, "bridges ////// ////// ////// ////é"),
    (5, "guests"),
    (5, "guests 1,1 1,1 1,1"),
    (5, "guests 1,1 1,1 1,1 1,1 1,1"),
    (6, "barges A1 A1 A1"),
    (6, "barges A1 A1 A1 1,1"),
    (6, "barges A1 A1 A1 A5"),
    (7, "C2"),
    (7, "C2 /"),
    (7, "G1 left"),
    (7, "try c2 left"),
    (8, "quit"),
    (8, "C1 - C3 -"),
    (8, "town 7"),
    (8, "🌉"),
  )
  expect refusal(sample_with(number, line)).number == number
}

test "a guest has to be on an island or a span of the town" {
  place = each("0,1", "1,0", "8,1", "1,6", "-1,1", "1,", ",1", "1,1,1", "G1", "A0", "A11", "sea")
  expect refusal(sample_with(5, "guests 1,1 1,1 1,1 {place}"))
    == BadLine { number: 5, reason: `Expected "guests" and then four places, such as 4,3 or C2` }
}

test "a missing line is looked for after the last one, and comments are counted" {
  kept = each(0..6)
  text = sample[..kept].map(line => "{line}\n").join("")
  expect refusal(text).number == kept + 1
  expect refusal(text.trim()).number == kept + 1
  expect refusal("# one\n\n{text}").number == kept + 3
  expect refusal(sample_with(kept + 1, "")).number == kept + 2
}

test "an opening with a side already home is refused, before any later line" {
  party_home = sample[..4] + ["guests 4,3 4,3 4,3 4,3", each("barges sea sea sea sea", "barges")]
  expect refusal(party_home.join("\n"))
    == BadLine { number: 5, reason: "The party is already in the church." }
  expect refusal(sample_with(6, "barges sea sea sea sea"))
    == BadLine { number: 6, reason: "The barges are already at sea." }
}

test "a forbidden swing is refused, with the reason" {
  expect refusal(sample_with(8, each("C2 left", "C2 right")))
    == BadLine { number: 8, reason: "C2 was just swung, and is locked for this turn." }
  expect refusal(sample_with(8, "C1 -\nC2 \\"))
    == BadLine { number: 9, reason: "You can't take back your last swing, but C2 can swing on." }
}

test "a swing after a win or the bell is refused" {
  (lines, swing_count) = each(
    (sample[..4] + ["guests 4,3 4,3 4,3 C2", "barges A1 A1 A1 A1", "A4 left"], 1),
    (sample[..5] + ["barges sea sea sea A4", "F1 left", "A4 left"], 2),
    (sample[..6] + ["b1 l\nf1 l\n".repeat(20).trim()], 40),
  )
  finished = lines.join("\n")
  expect parse(finished).played.now().is_over()
  expect refusal("{finished}\nD3 left")
    == BadLine { number: 7 + swing_count, reason: "The game is already over." }
}

// What may be written between a record's lines. A comment can hold any bytes but a line feed.
type Aside = blank | comment([u8; 3], is_padded: Bool)

test "whatever comments are read are written back, each after the line that it followed" (
  asides: [List<Aside>; 9],
  is_crlf: Bool,
) {
  var written = List<List<u8>>(), kept = List<List<u8>>()
  for at, gap in asides {
    for aside in gap {
      :comment(bytes, is_padded) = aside else {
        written.push([' '])
        continue
      }

      comment = concat(["# Two  Spaces", bytes.filter(byte => byte != '\n'), "!"])
      written.push(if is_padded { concat([" \t", comment, "  "]) } else { comment })
      kept.push(comment)
    }

    if sample.get(at) is some(line) {
      written.push(copy line.bytes)
      kept.push(copy line.bytes)
    }
  }

  loaded = parse(written.join(if is_crlf { "\r\n" } else { "\n" }))
  expect loaded.contents() == concat([kept.join("\n"), "\n"])
}
