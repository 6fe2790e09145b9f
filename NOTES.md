# Notes

## Rules that must always hold
1. A bridge never carries foot traffic and lets a barge through at the same time.
2. Every guest is always on exactly one island or span, and never jumps the water.
3. Nobody may undo the swing just made, or take back their own last swing.
4. The computer takes any immediate win, and never cheats. It only swings for a side that no person is playing, and at the level in force.
5. The church bell ends the game, and nobody swings a bridge once it's over.
6. Given the same later swings and settings, a loaded game goes on exactly as the unbroken one would, including its locks, the bell and the computer's swings.
7. A town's number keeps giving the same game, and an old record keeps its moves, its computer swings and its verdict. Towns are chosen by a trial game, so a change to the rules or to the computer's play would break this.
8. No record gets a swing past the rules.
9. Saving never leaves half a record, and never replaces another file, a file that someone else has changed, or someone's copy. An identical copy put at the file's own place counts as that file, until the real one has been saved in its new place.
10. The game keeps being saved while its file's name still leads to that same, unchanged file.
11. Saving keeps a loaded game's comments.
12. Changing a setting never costs a turn, moves anything or frees a locked bridge.
13. With no interference, the count that's shown for a guest is exactly the fewest swings that allowed play needs.

## Other rules

### Playing
- Guests start on different islands at the edge of town, and barges above different bridges of the first row, which are all streets.
- Nobody may pass, and a party that meets anywhere but the church hasn't won.
- A guest only takes a step that's nearer the church as the crow flies. So a rider stays aboard a street whose ends are both further away.
- A barge passes an open bridge in any direction but upstream, whether it lies `|` or `-`.
- If the plain counts at a fork are level, a guest goes south before north, and then east before west. A barge takes the straightest way, and then the western one.
- Easy looks one swing ahead, at 12 swings picked at random. Every level would rather win sooner, and lose later.
- A hint is a swing that hard rates best, whatever the computer's level, though hard may pick an equal one.

### The counts
- Any number of guests can share a place, and so can barges, and they then share one route. A swing that two routes need counts for each, so a side's total can be more than the swings that would bring all of it home.
- A guest's plain count has them take a step whenever they can. It includes a swing that only stops them from setting off the long way, but not a swing elsewhere that only passes the time. In a barge's plain count, a street is one swing, an open span with a rider is two, and a street whose rider can't step off is three.
- In the count that's shown, a side's next swing can't take back its last one or, when it's that side's turn, move the locked bridge. A barge's count leaves the guests where they are. Neither count asks how many rounds are left, except that the party has no swing left after the 39th.

### The prompt
- A tab may follow `play` or `level`, but only a space may follow `save` or `try`. `save` with no name is an unknown command.
- A refused line costs no turn. Neither it nor `try`, `routes`, `hint`, `map`, `help`, `history` or `save` changes the computer's play.
- `quit` or the end of input leaves the game with no winner, and exits with 0.
- After `play` or `level`, or `--play` or `--level` with `--load`, the game goes on as if it had had those settings from the start. A record doesn't say when they changed, so rule 6 needs this.
- The level can be set while people play both sides, and holds once the computer is given one.

### Saving
- Any change that someone else makes to a file's text counts, even adding a comment or taking out the last swing, and each save then says that it already exists. Changing only its time or mode doesn't count.
- A file of this run's can be named by any path or link to it, whatever became of the link that it was saved by. If it's moved, its old path leading to it will do as well as its last name, but an earlier name won't.
- Past the latest 64 files of a run, a moved file is known by its number on the disk, its size and its time. So `touch` then loses it, and a `cp -p` copy that's given the removed original's number passes for it.
- A link is kept when a save goes through it. A pipe, a device and a broken link that leads to no file of this run's are all refused.
- If the file in use is removed, or a save to it fails, the next swing or change of setting saves it again. A setting changes even if its save fails.

### Records
- Saving writes the record afresh, so a loaded file loses its blank lines. The barges keep the order that they were dealt or read in, since their voyages are told in that order.
- Comments go to every file that the game is saved to, word for word and in order, without the spaces around them, even if they aren't UTF-8. One at the top stays there, and new swings come after them all.
- A record's line numbers count blank lines and comments, and if it stops short, the bad line is the one after its last.
- Extra spaces may go around words, but not inside a place such as `4,3` or a row of bridges.
- In a handwritten record, the town's number seeds the computer's play.
- A `--round` below 1 is a round that wasn't reached.
