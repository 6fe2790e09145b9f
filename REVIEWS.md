# Reviews

## 2027-01-08, at 0f4f56d
Three small bugs. None gave a wrong verdict, a forbidden swing, a panic or half a record.

### What was tried
- 800 games of random swings and changes of side and level, half of them from random handwritten
  openings, against a separate model of the rules: standings, verdicts, immediate wins, the saved
  file at every prompt, and resuming from a random prompt. Also 400 games of the computer against
  itself, of which the slowest took 3 s.
- 1,000 records that were cut short or damaged, a record twice over, and records with CRLF, a byte
  order mark, tabs and capitals. Odd commands, options and file names, and the program piped into
  itself.
- Save files that were linked, moved, edited, replaced or removed during play, 60 kills while
  saving, and 40 pairs of games saving one file at once. File permissions weren't tried, since the
  review ran as root.

### Bugs, worst first
**1. A barge's count can be fewer swings than any play can manage.**

    printf 'D1 |\nF3 |\nB1 -\nroutes\n' | tmp/main --town 765 --play both

- Right answer: 3 swings for the barge above B1. The help says that `routes` gives the swings that
  each barge still needs, and README.md called the count the fewest to the sea. This barge sails
  after whichever swing comes next. Each of the 45 allowed swings leaves it at B2, B3 or D3, where
  `routes` says that it needs 2 or 3 more. No rider or interference is involved.
- It printed `1 barge above B1: 2 swings`, and a total of 7 for the barges.
- This came up in 4 of the 800 random games, and none of the computer's 400. It needs a barge that
  is about to sail, so it affects `routes`, `try`, `history` and the standing, but not the bell.

**2. A file in use that was named by a link isn't made again once it's removed.**

    tmp/main --town 7 --play both --save a < /dev/null; ln -s a l
    tmp/main --load l --save l      # type c2 -, then rm a elsewhere, then type c1 -

- Right answer: `a` is made again. NOTES.md says "If the file in use is removed, the next swing or
  change of setting makes it again."
- It printed `Can't save to l: it already exists.`, and said the same to `save l`. The game was then
  in no file, until `save a`.

**3. A file that someone else has changed can still be replaced, after a link to it is removed.**

Start `tmp/main --town 7 --play both --save a`. Elsewhere, run `ln -s a l; cp a old`. Type `save l`
and `c2 -`, which adds that swing to `a`. Elsewhere, run `rm l; cp old a`. Type `save a`.

- Right answer: `Can't save to a: it already exists.` That's rule 10, and NOTES.md says that taking
  out the last swing counts as a change.
- It printed `Saving to a.` and replaced the file. What's lost is only an earlier state of the same
  game. Without the `cp old a`, when nobody has changed the file, the same `save a` is refused.

### Known gaps, for the owner to decide
- **Saving drops a puzzle's comments, without a word.** `--load p --save p` erases them as it
  starts, even if no swing is made.
- **`--round` may give no turn to retry.** In `--town 7 --save g`, type `c2 -` and `play neither`.
  Then `--load g --round 2` plays itself to the end with no prompt, unless `--play` is added.
- **If the last save fails, there's no chance to save elsewhere.** Add a comment to the file in use,
  and type `play neither`. Each save is refused, and the program exits with 0, with none of those
  swings kept. The same goes for a person's final swing.
- **An edit made during a save can be lost.** With the game saving nonstop, a line that another
  program appended was lost in 15 of 60 tries. At a person's pace it's unlikely.
- **A barge's count ignores a guest who is about to step on.** With the Bride on `4,2`, C2 lying `/`
  and C3 and C4 open, a barge above C2 counts 1. The Best Man's next swing elsewhere strands her on
  C2, and it counts 3. The bell would go by the 1.
- **A hint isn't always the swing that hard makes,** though NOTES.md says so, since they break ties
  differently. In town 5 the hint is `E2 /`, and hard opens with `E2 \`. They differed in 4 of the
  first 12 towns.
