THE AIM
  The Best Man must bring the Bride, Groom, Vicar and Piper to the church.
  The Harbormaster must get all four barges down to the sea.
  The first to finish wins. After round 20 the church bell rings, and the side
  whose routes need fewer swings wins. Those in one place share one route.
  A swing that two routes need counts for each.

A TURN
  Swing any bridge one notch, except the one that was just swung. You may
  carry on with your own last bridge, but not swing it back.
  Right is clockwise:  |  /  -  \  and around again. Left goes back.
  / and \ are streets, which join two islands. | and - are open channels.

THE GUESTS move after each of the Best Man's swings.
  Each takes one step, onto a street or off it, if that's nearer the church as
  the crow flies. Whoever is on a span rides around with it, so two swings can
  land them on a new island. From half of the islands, that's the only way!

THE BARGES move after each of the Harbormaster's swings.
  Each sails as far as it can, down or across, through bridges that lie | or -
  (either will do). No barge may pass a span that has a guest on it.

WHAT TO TYPE
  c2 left, c2 right   swing bridge C2 (or just c2l, c2r)
  c2 /                swing it to that shape
  try c2 left         see what a swing would do, without making it
  routes              see how many swings each guest and barge still needs
  hint                ask what the computer would do
  history             list the swings so far, with the standing after each
  save FILE           write the game to FILE, and again after every swing
  map, help, quit
