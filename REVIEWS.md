# Reviews

## 2027-01-08, at 0f4f56d
Three small bugs. None gave a wrong verdict, a forbidden swing, a panic or half a record.

### What was tried
- 800 games of random swings and changes of side and level, half of them from random handwritten
  openings, against a separate model of the rules: standings, verdicts, immediate wins, the saved
  file at every prompt, and resuming from a random prompt. Also 400 games of the computer against
  itself, of which the slowest took 3 s.
- 1,000 records that were cut short or damaged, a record twice over, and records with CRLF, a byte
  order mark, tabs and capitals. Odd commands, options and file names, and the program piped into
  itself.
- Save files that were linked, moved, edited, replaced or removed during play, 60 kills while
  saving, and 40 pairs of games saving one file at once. File permissions weren't tried, since the
  review ran as root.

### Bugs, worst first
**1. A barge's count can be fewer swings than any play can manage.**

    printf 'D1 |\nF3 |\nB1 -\nroutes\n' | tmp/main --town 765 --play both

- Right answer: 3 swings for the barge above B1. The help says that `routes` gives the swings that
  each barge still needs, and README.md called the count the fewest to the sea. This barge sails
  after whichever swing comes next. Each of the 45 allowed swings leaves it at B2, B3 or D3, where
  `routes` says that it needs 2 or 3 more. No rider or interference is involved.
- It printed `1 barge above B1: 2 swings`, and a total of 7 for the barges.
- This came up in 4 of the 800 random games, and none of the computer's 400. It needs a barge that
  is about to sail, so it affects `routes`, `try`, `history` and the standing, but not the bell.

**2. A file in use that was named by a link isn't made again once it's removed.**

    tmp/main --town 7 --play both --save a < /dev/null; ln -s a l
    tmp/main --load l --save l      # type c2 -, then rm a elsewhere, then type c1 -

- Right answer: `a` is made again. NOTES.md says "If the file in use is removed, the next swing or
  change of setting makes it again."
- It printed `Can't save to l: it already exists.`, and said the same to `save l`. The game was then
  in no file, until `save a`.

**3. A file that someone else has changed can still be replaced, after a link to it is removed.**

Start `tmp/main --town 7 --play both --save a`. Elsewhere, run `ln -s a l; cp a old`. Type `save l`
and `c2 -`, which adds that swing to `a`. Elsewhere, run `rm l; cp old a`. Type `save a`.

- Right answer: `Can't save to a: it already exists.` That's rule 10, and NOTES.md says that taking
  out the last swing counts as a change.
- It printed `Saving to a.` and replaced the file. What's lost is only an earlier state of the same
  game. Without the `cp old a`, when nobody has changed the file, the same `save a` is refused.

### Known gaps, for the owner to decide
- **Saving drops a puzzle's comments, without a word.** `--load p --save p` erases them as it
  starts, even if no swing is made.
- **`--round` may give no turn to retry.** In `--town 7 --save g`, type `c2 -` and `play neither`.
  Then `--load g --round 2` plays itself to the end with no prompt, unless `--play` is added.
- **If the last save fails, there's no chance to save elsewhere.** Add a comment to the file in use,
  and type `play neither`. Each save is refused, and the program exits with 0, with none of those
  swings kept. The same goes for a person's final swing.
- **An edit made during a save can be lost.** With the game saving nonstop, a line that another
  program appended was lost in 15 of 60 tries. At a person's pace it's unlikely.
- **A barge's count ignores a guest who is about to step on.** With the Bride on `4,2`, C2 lying `/`
  and C3 and C4 open, a barge above C2 counts 1. The Best Man's next swing elsewhere strands her on
  C2, and it counts 3. The bell would go by the 1.
- **A hint isn't always the swing that hard makes,** though NOTES.md says so, since they break ties
  differently. In town 5 the hint is `E2 /`, and hard opens with `E2 \`. They differed in 4 of the
  first 12 towns.

## 2027-01-08, a second look, at 83e21c2
One more bug, in a guest's count. The code hasn't changed, so the three above still stand.

### What was tried
- A guest's count against a search of every play, from every place and every lie of the bridges on
  their way. That used a copy of the count, which agreed with the program in the games below. With
  no bridge locked, it's always the fewest swings. With locks it isn't, which is the bug.
- What's printed, over 35,000 turns of 1,500 games from crowded handwritten openings: the map, the
  commentary, `routes` and `try` all matched a separate model.
- `--round` 1 to 22 in 30 games, at all three levels. Also 60 towns against builds from before
  saving and before `play` were added, which gave the same games (rule 7).
- Every pairing of levels in 40 towns, where the higher level won most games on either side. The
  slowest of 2,000 deals took 4 s, and of 100 puzzles played out at hard, 1 s.
- A real terminal, with Ctrl-C, Ctrl-D and a hangup, which all left a whole record. Closed and full
  streams, hard links, 255-byte file names, and a file's mode, which a save keeps. Being denied
  permission still wasn't tried, since this review ran as root too.

### Bug
**4. A guest's count can rely on swinging the locked bridge, and so be fewer than any play needs.**

    printf '%s\n' 'E3 /' 'E2 |' 'A3 |' 'C3 |' 'C4 \' 'A3 \' routes | tmp/main --town 91 --play both

- Right answer: 5 swings for the Piper. NOTES.md says that a guest's route counts "the fewest swings
  that would get them home, taking a step whenever they can". A3 is locked, so he steps off it the
  long way, whatever the Best Man does. After 39 of the 45 allowed swings, `routes` says that he
  needs 5, and after the other 6, that he needs 4 more.
- It printed `Piper on A3: 2 swings`, and a total of 9 for the party, which should be 12.
- It happens on islands too. In town 20, after `C3 /`, `E1 |`, `E2 \` and `E3 |`, the Vicar counts
  1 and needs 2.
- It's common: the model found it in 46 of the 400 games that the computer played against itself in
  towns 1 to 400. It affects `routes`, `try`, `history` and the standing.

### Known gap, for the owner to decide
- **Should the last swing's lock count at the bell?** Today it doesn't, and that can decide the
  winner. Load a record with the opening below, then `F1 r` and `F4 r` 19 times over, then `F1 r`
  and `A3 \`. The Bride is left just as the Piper is in bug 4. The Best Man wins by 2 swings to 3,
  though she would need 5 if play went on. It would have changed none of the 90 bells in those 400
  games.

      bridges \//\/\ |/\-|\ |\|\/- //\/|/
      guests A3 4,3 4,3 4,3
      barges A1 sea sea sea
