# Notes

## Open questions about the spec
- **Is a rider "foot traffic"?** Taken as yes, the safer reading: no barge passes an open bridge while a guest is still on its span.
- **What counts as undoing a swing?** Swinging the same bridge onward would also shut the channel just opened, so the bridge just swung is locked both ways for one turn.
- **Who wins at the bell?** Taken as the side whose remaining routes need fewer swings. If they are level, it's a draw.
- **Where is the party reunited?** Taken as at the church. Meeting anywhere else doesn't win.

## Rules that must always hold
1. A bridge never carries foot traffic and lets a barge through at the same time.
2. Every guest is always on exactly one island or span, and never jumps the water.
3. Nobody may undo the swing just made.
4. The computer takes any immediate win, and never cheats.
5. The church bell ends the game, and nobody swings a bridge once it's over.
