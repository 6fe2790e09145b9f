# Notes

## Open questions about the spec
- Is an identical copy that's put where this run's file was a "copy" under rule 16? Today it's taken for the file itself, as when an editor saves without a change, and so may be replaced. That ends once the real file has been saved in its new place.

## Rules that must always hold
1. A bridge never carries foot traffic and lets a barge through at the same time.
2. Every guest is always on exactly one island or span, and never jumps the water.
3. Nobody may undo the swing just made, or take back their own last swing.
4. The computer takes any immediate win, and never cheats.
5. The church bell ends the game, and nobody swings a bridge once it's over.
6. Given the same later swings and settings, a loaded game goes on exactly as the unbroken one would, including its locks, the bell and the computer's swings.
7. A town's number keeps giving the same game, and an old record keeps its moves, its computer swings and its verdict.
8. No record gets a swing past the rules.
9. Saving never destroys another file, and never leaves half a record.
10. A file that someone else has changed is left alone.
11. Changing a setting never costs a turn, moves anything or frees a locked bridge.
12. The computer only swings for a side that no person is playing, and at the level in force.
13. With no interference, a guest's count is exactly the fewest swings that allowed play needs.
14. Saving keeps a loaded game's comments.
15. The game keeps being saved while its file's name still leads to that same, unchanged file.
16. Saving never replaces someone's copy.

## Other rules
- The Best Man swings first, and nobody may pass.
- A rider is foot traffic: no barge passes an open bridge while a guest is still on its span.
- Swinging the same bridge onward counts as undoing a swing, so the bridge just swung is locked both ways for one turn.
- The party is reunited at the church. Meeting anywhere else doesn't win.
- At the bell, the side whose remaining routes need fewer swings wins. If they are level, it's a draw.
- A swing that two routes need counts for each, unless they start from the same place. So a side's total can be more than the swings that would bring all of it home.
- A guest only takes a step that's nearer the church as the crow flies. So a rider stays aboard a street whose ends are both further away.
- At a fork, a guest takes the route that needs fewer swings. If they are level, it's south before north, and then east before west.
- A barge passes an open bridge in any direction but upstream, whether it lies `|` or `-`.
- At a fork, a barge takes the route that needs fewer swings, then the straightest, and then the western one.
- Any number of guests can share a place, and so can barges. Their route is then counted once.
- A guest's route counts the fewest swings that would get them home, taking a step whenever they can. That includes a swing that only stops them from setting off the long way. A swing elsewhere that only passes the time counts as none.
- The count that's shown for a guest starts with a swing that the Best Man is allowed next. It can't take back his last swing or, when it's his turn, move the locked bridge. It doesn't ask how many rounds are left.
- Where the bridge ahead is open and empty, the count that's shown for a barge is the least of these, with the guests left where they are: the count from where it would stop, and one more than the count from where each swing that the Harbormaster is allowed next would leave it. On the Best Man's turn, only taking back is barred.
- A plain count ignores locks, and holds a barge still while its way is cleared. It's shown for any other barge, and for a side with no swing left. That's the party after the 39th swing, and both sides once the game is over. Forks, the bell and the computer always go by the plain count.
- In a barge's plain count, a street counts as one swing, an open span with a rider as two, and a street whose rider can't step off as three.
- Guests start on different islands at the edge of town, and barges above different bridges of the first row, which are all streets.
- A town is only dealt if the party narrowly won a trial game in it. So a change to the rules or to the computer's play would break rule 7.
- Easy looks one swing ahead, at 12 swings picked at random. Normal looks two ahead at all of them, and hard four. Each would rather win sooner, and lose later.
- A hint is a swing that hard rates best, whatever the computer's level, though hard may pick an equal one.
- A refused line, `try`, `routes`, `hint`, `map`, `help`, `history` and `save` cost no turn, and don't change the computer's play.
- `quit` or the end of input leaves the game with no winner, and exits with 0. Nothing is saved unless `save` or `--save` has named a file.
- Any change that someone else makes to the file counts, even adding a comment or taking out the last swing. Each save then says that it already exists.
- A file that this run may replace is known by where it really is, so it can be named by any path or link to it, whatever became of the link that it was saved by. If it's moved, its old path leading to it will do as well as its last name, but an earlier name won't. A pipe or a device is never saved over. If the file in use is removed, the next swing or change of setting makes it again. That works through a link too, as does `save`, and the link is kept. A broken link that leads to no file of this run's is refused.
- Changing only a file's time or mode isn't a change. But past the latest 64 files of a run, a moved file is known by its number on the disk, its size and its time. So `touch` then loses it, and a `cp -p` copy that's given the removed original's number passes for it.
- A save that fails after a swing or a change of setting is tried again after the next of either. The setting changes all the same. `save` with no name is an unknown command.
- Saving writes the record afresh, so a loaded file loses its blank lines. The barges keep the order that they were dealt or read in, since their voyages are told in that order.
- Every save of a loaded game, to any file, has its comments word for word and in order, without the spaces around them, even if they aren't UTF-8. Each stays after the record line that it followed, or at the top, and new swings come after them all. With `--round`, those that follow a dropped swing go too.
- A record's line numbers count blank lines and comments, and if it stops short, the bad line is the one after its last.
- In a record, extra spaces may go around words, but not inside a place such as `4,3` or a row of bridges.
- In a handwritten record, the town's number still seeds the computer's play.
- After `play` or `level`, or `--play` or `--level` with `--load`, the game goes on as if it had had those settings from the start. A record doesn't say when they changed, so rule 6 needs this.
- `--round` goes back in the swings only, and keeps the record's latest settings.
- The level can be set while people play both sides, and holds once the computer is given one.
- A `--round` below 1 is a round not reached, and exits with 1.
