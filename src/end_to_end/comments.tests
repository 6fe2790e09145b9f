// Keeping a loaded record's comments.
import server/scenarios { read_file, write_file }
import ../main { opening, output_of, story, west_to_east, with_game }

// The record with a comment at the top, and two after each of its first lines.
fn annotated(record: Str, lines: Int) -> Text {
  var text = "# Top\n"
  for at, line in record.lines() {
    text.add(if at < lines { "{line}\n# After line {at + 1}\n#\n" } else { "{line}\n" })
  }

  text
}

test "saving over a puzzle keeps its comments, and adds new swings after them" with scenarios {
  with_game(() => {
    title = "# Puzzle: Keep the barges in.\n"
    note = "# The Bride has FAR to go.\n"
    plain = opening("both", barges: west_to_east)
    write_file("p", title + plain.replace("guests", "  {note}guests") + "\nc2 left\n# Now what?\n")
    _ = output_of("--load p --save p", "c1 -\nquit\n")
    expect read_file("p")
      == title + plain.replace("guests", "{note}guests") + "C2 -\n# Now what?\nC1 -\n"
    expect story(output_of("--load p", "quit\n"))[..2] == [
      "  Round 1, Best Man: C2 - (party 9, barges 11)",
      "  Round 1, Harbormaster: C1 - (party 9, barges 8)",
    ]
  })
}

test "every way of saving keeps the comments, but for those after a dropped swing" with scenarios {
  set_time_limit(120s)
  with_game(() => {
    write_file("game", annotated(opening("both") + "C2 -\nC1 -\nC2 /\n", 9))
    (round, swings) =
      each(("", "C2 -\nC1 -\nC2 /\n"), ("--round 2", "C2 -\nC1 -\n"), ("--round 1", ""))
    typed = "F1 |\nsave named\nlevel easy\nB1 |\n"
    _ = output_of("--load game {round} --level hard --save first", typed)

    lines = 6 + swings.count("\n")
    expect read_file("first") == annotated(opening("both", "hard") + swings + "F1 |\n", lines)
    expect read_file("named") == annotated(opening("both", "easy") + swings + "F1 |\nB1 |\n", lines)
  })
}
