THE AIM
  The Best Man must bring the Bride, Groom, Vicar and Piper to the church.
  The Harbormaster must get all four barges down to the sea.
  The first to finish wins. After round 20 the church bell rings, and the side
  whose routes need fewer swings wins. Those in one place share one route.
  A swing that two routes need counts for each.

A TURN
  Swing any bridge one notch, except the one that was just swung. You may
  carry on with your own last bridge, but not swing it back.
  Right is clockwise:  |  /  -  \  and around again. Left goes back.
  / and \ are streets, which join two islands. | and - are open channels.

THE GUESTS move after each of the Best Man's swings.
  Each takes one step, onto a street or off it, if that's nearer the church as
  the crow flies. Whoever is on a span rides around with it, so two swings can
  land them on a new island. From half of the islands, that's the only way!

THE BARGES move after each of the Harbormaster's swings.
  Each sails as far as it can, down or across, through bridges that lie | or -
  (either will do). No barge may pass a span that has a guest on it.

WHAT TO TYPE
  c2 left, c2 right   swing bridge C2 (or just c2l, c2r)
  c2 /                swing it to that shape
  try c2 left         see what a swing would do, without making it
  routes              see how many swings each guest and barge still needs
  hint                ask what the computer would do
  history             list the swings so far, with the standing after each
  play party          play the Best Man from now on (or barges, both, neither)
  level easy          set the computer's level (or normal, hard)
  save FILE           write the game to FILE, and again after every swing
  map, help, quit

CHANGING SIDES OR LEVEL
  Neither play nor level costs a turn, and the file in use is saved at once.
  If you give up the side whose turn it is, the computer swings straight away.
  After play neither, it plays on to the end without asking again.

KEEPING A GAME
  Neither save nor history costs a turn. Saving goes to the file named last.
  An existing file is only replaced if this run saved it, or loaded it without
  --round, and nobody has changed it since. When you start the program:
  --save FILE         save from the start
  --load FILE         carry on a game, or look back over a finished one. Add
                      --play or --level to override it, and --save to keep it
  --round N           with --load, go back to the start of round N

A RECORD is a text file, which you can write by hand to set a puzzle.
    town 7
    play party
    level normal
    bridges \/\/\/ /\\//\ -///|- /-|\/\
    guests 1,1 7,3 6,1 5,5
    barges B1 C1 D1 E1
    C2 -
  After those six lines come the swings, as you'd type them, the Best Man's
  first. Bridges go row by row from the north. The Bride, Groom, Vicar and
  Piper are each on an island (column,row from the northwest; the church is
  4,3) or a span (C2). Each barge is above a bridge, or at sea. Letter case,
  extra spaces, blank lines and lines that start with # are ignored. A record
  that breaks a rule is refused, with its first bad line.