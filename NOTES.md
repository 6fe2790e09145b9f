# Notes

## Open questions about the spec
- **Is a rider "foot traffic"?** Taken as yes, the safer reading: no barge passes an open bridge while a guest is still on its span.
- **What counts as undoing a swing?** Swinging the same bridge onward would also shut the channel just opened, so the bridge just swung is locked both ways for one turn.
- **Who wins at the bell?** Taken as the side whose remaining routes need fewer swings. If they are level, it's a draw.
- **Does a swing that two routes need count twice?** Taken as yes, unless they start from the same place. So a side's total, which decides the bell, can be more than the swings that would bring all of it home. In town 12, `d3 \` takes the party's from 7 to 5. The alternative is to count one joint plan for the side.
- **Where is the party reunited?** Taken as at the church. Meeting anywhere else doesn't win.

## Rules that must always hold
1. A bridge never carries foot traffic and lets a barge through at the same time.
2. Every guest is always on exactly one island or span, and never jumps the water.
3. Nobody may undo the swing just made, or take back their own last swing.
4. The computer takes any immediate win, and never cheats.
5. The church bell ends the game, and nobody swings a bridge once it's over.

## Other rules
- The Best Man swings first, and nobody may pass.
- A guest only takes a step that's nearer the church as the crow flies. So a rider stays aboard a street whose ends are both further away.
- At a fork, a guest takes the route that needs fewer swings. If they are level, it's south before north, and then east before west.
- A barge passes an open bridge in any direction but upstream, whether it lies `|` or `-`.
- At a fork, a barge takes the route that needs fewer swings, then the straightest, and then the western one.
- Any number of guests can share a place, and so can barges. Their route is then counted once.
- A guest's route counts the fewest swings that would get them home, taking a step whenever they can. That includes a swing that only stops them from setting off the long way.
- On a barge's route, a street counts as one swing, an open span with a rider as two, and a street whose rider can't step off as three.
- Guests start on different islands at the edge of town, and barges above different bridges of the first row, which are all streets.
- A town is only dealt if the party narrowly won a trial game in it. So a town's number always gives the same game, until the rules or the computer's play change.
- Easy looks one swing ahead, at 12 swings picked at random. Normal looks two ahead at all of them, and hard four. Each would rather win sooner, and lose later.
- A hint is what hard would play, whatever the computer's level.
- A refused line, `try`, `routes`, `hint`, `map` and `help` cost no turn, and don't change the computer's play.
- `quit` or the end of input leaves the game with no winner, and exits with 0. Nothing is saved.
