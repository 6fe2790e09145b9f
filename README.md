# Swing Bridge Wedding

An unequal connection game for the terminal. The **Best Man** must bring four scattered wedding
guests to the church, and the **Harbormaster** must get four barges to the sea. They take turns
swinging the same 24 bridges, and the computer plays either side.

               A         B         C         D         E         F
       .-----.   .-----.   .-----.   .-----.   .-----.   .-----.   .-----.
       :  B  : ~ :     :[1]:     :[1]:     :[1]:     :[1]:  V  : ~ :     :
       '-----'\  '-----'  /'-----'\  '-----'  /'-----'\  '-----'  /'-----'
     1    ~    o    ~    o    ~    o    ~    o    ~    o    ~    o    ~    1
       .-----.  \.-----./  .-----.  \.-----./  .-----.  \.-----./  .-----.
       :     : ~ :     : ~ :     : ~ :     : ~ :     : ~ :     : ~ :     :
       '-----'  /'-----'\  '-----'\  '-----'  /'-----'  /'-----'\  '-----'
     2    ~    o    ~    o    ~    o    ~    o    ~    o    ~    o    ~    2
       .-----./  .-----.  \.-----.  \__/+\__/  .-----./  .-----.  \.-----.
       :     : ~ :     : ~ :     : ~ #     # ~ :     : ~ :     : ~ :  G  :
       '-----'   '-----'  /'-----'  /#######  /'-----' | '-----'   '-----'
     3    ~  --o--  ~    o    ~    o    ~    o    ~    o    ~  --o--  ~    3
       .-----.   .-----./  .-----./  .-----./  .-----. | .-----.   .-----.
       :     : ~ :     : ~ :     : ~ :     : ~ :     : ~ :     : ~ :     :
       '-----'  /'-----'   '-----' | '-----'\  '-----'  /'-----'\  '-----'
     4    ~    o    ~  --o--  ~    o    ~    o    ~    o    ~    o    ~    4
       .-----./  .-----.   .-----. | .-----.  \.-----./  .-----.  \.-----.
       :     : ~ :     : ~ :     : ~ :     : ~ :  P  : ~ :     : ~ :     :
       '-----'   '-----'   '-----'   '-----'   '-----'   '-----'   '-----'
       ~~~~~~~~~~~~~~~~~~~~~~~~~~~~~ THE SEA ~~~~~~~~~~~~~~~~~~~~~~~~~~~~~

- A swing turns one bridge a notch, through `|` `/` `-` `\`. The diagonals are streets, and the
  other two are channels. The bridge just swung is locked, and you can't take back your last swing.
- After the Best Man's swing, each guest (B, G, V, P) takes a step toward the church if they can.
  Whoever is on a span rides around with it, and may step off on a new island.
- After the Harbormaster's swing, each barge (`[1]`) sails as far as it can. No barge passes a span
  that has a guest on it.
- The first side home wins. The bell rings after 20 rounds, and then the side whose remaining
  routes need fewer swings wins.

## Playing

    stet build
    tmp/main                              # be the Best Man, in a random town
    tmp/main --play barges --level easy   # the levels are easy, normal and hard
    tmp/main --play both --town 7         # two people, in the town above
    tmp/main --play neither               # watch the computer play itself

Swing a bridge by typing `c2 left` or `c2 right`, or the shape that you want, as in `c2 |`.
`try c2 left` says what a swing would do, and `history` lists the swings so far, with the standing
after each. There are also `routes`, `hint`, `map`, `help` and `quit`.

**The counts** in `routes`, `try`, `history` and the standing are the swings that each route needs
if nobody interferes. A guest's allows for the swings that the Best Man may not make next, and a
barge with an open, empty bridge ahead is counted from where the Harbormaster's next turn could
leave it. Forks and the computer's choices go by a *plain count*, which allows for neither. That's
also what's shown for a side with no swing left, so locks don't count at the bell.

**Changing sides or level.** On any of your turns, `play party`, `play barges`, `play both` or `play
neither` sets the sides that people play, from that turn on. `level easy`, `level normal` or `level
hard` sets the computer's level, from its next swing on. Neither costs a turn, and the file in use,
if any, is saved at once with the new setting. If you give up the side whose turn it is, the
computer swings straight away, and after `play neither` it plays on to the end.

## Keeping a game

    tmp/main --save game.txt                      # save from the start
    tmp/main --load game.txt --save game.txt      # carry on, and keep saving
    tmp/main --load game.txt --round 5            # try again from the start of round 5
    tmp/main --load game.txt --play both          # --play and --level override the record

**Saving.** Type `save FILE` on any of your turns. It writes the whole game, with the settings in
force, and writes it again after every swing or change of setting until you name another file.
Neither `save` nor `history` costs a turn. An existing file is only replaced if this run saved it,
or loaded it without `--round`, and nobody has changed it since. If a save fails, you're told why
and play goes on, with the earlier file still in use. If the last save of a game fails, the program
still exits with 0. A file of this run's that has been removed is made again, even through a link.

**Moving the file.** A file stays this run's own while the name that it was last saved or loaded by
still leads to that very file, and nobody has changed it. So saving goes on if a folder above `../a`
is renamed, or if the file or its folder moves and the link to it follows. A link that's turned to a
copy is refused, even an identical one. So is a moved file that none of its old names leads to any
more, such as `kept/a` after `--save saves/a` and `mv saves kept`: save under a new name then. To
tell them from copies, the game keeps its latest 64 files open, so quit before ejecting their disk.

**Loading.** `--load` lists the swings so far and carries on, just as the unbroken game would have.
A finished game shows its last map and verdict. Loading alone writes nothing. `--round N` keeps only
the swings before round N, which the game must have reached while still in play. It keeps the
record's latest settings, so it may need `--play`: after `play neither`, there's no turn to retry.

**A record** is a text file, so you can set a puzzle by writing one:

    town 7
    play party
    level normal
    bridges \/\/\/ /\\//\ -///|- /-|\/\
    guests 1,1 7,3 6,1 5,5
    barges B1 C1 D1 E1
    C2 -
    C1 -

- Six lines, in this order, give the settings and the opening. The opening counts, whatever the
  town's number would deal.
- Bridges go row by row from the north. The Bride, Groom, Vicar and Piper are each on an island
  (column,row from the northwest, so the church is `4,3`) or a span (`C2`). Each barge is above a
  bridge, or at `sea`.
- The swings follow, the Best Man's first, in any form that a player may type.
- Letter case, extra spaces and blank lines are ignored.
- Lines that start with `#` are comments. Every save keeps them, each after the line that it
  followed, except that `--round` drops those that follow a dropped swing.

The whole record is checked first. A malformed or missing line, an opening with a side already home,
a forbidden swing or a swing after the end is refused: the program exits with 1, and gives the
reason and the first bad line on standard error. It also exits with 1 for a file that can't be read,
a round that wasn't reached, or a `--save` that can't start. `--town` with `--load`, or `--round`
without it, is a usage error, and exits with 2.

## What's proved

For every position and every allowed swing:

**Bridges and turns**

- A swing changes one bridge between street and channel. The reply can't move that bridge, and the
  swing after that can't put it back. Until the game ends, no other swing is refused, so there's
  always one to make.
- The Best Man swings first, the sides take turns, and only the side that swung moves.

**Guests and barges**

- A barge only passes bridges that are open and have nobody on them, and a guest only steps on or
  off a bridge while it's a street.
- Each guest is on exactly one island or span, which their type ensures. In a turn they stay there,
  or step between a span and an island that it rests on.
- On their side's turn, every guest who can step nearer the church does, the others stay put, and
  every barge sails until it's stopped. At a fork, each goes the way that NOTES.md says.

**The counts**

- A barge's plain count is the fewest swings that would clear a way to the sea from where it is now,
  including those that land a rider. It may really need more, if a guest steps on later.
- For a guest, or a barge that's about to sail, the count to be shown is the least that their side's
  next turn can give. That's the plain count from where the turn leaves them, plus one unless it
  only passes the time. The swings tried are just those that the rules would allow on that turn,
  if any swing before it is made elsewhere.
- For a stopped barge, and for a side with no swing left, it's the plain count. So once the game is
  over, the totals are the ones that the bell goes by.
- A side's total counts the route from each place once.

**The ending**

- The game is over exactly when a side is home or 40 swings have been made, and then no swing is
  allowed. No swing brings both sides home.
- The winner is the side that's home, or else the side whose routes need fewer swings by the plain
  count. If they are level, it's a draw.

**The computer**

- It only picks allowed swings. At every level, if any swing wins at once, it picks one that does.
- Otherwise, normal picks a swing with the best score two swings ahead, and hard four, assuming that
  both sides play their best.
- Its score puts a win above any lead in the routes, and above any win that's a round or more later.
- A town is only dealt if a trial game in it ended with the party home, and the barges at most two
  swings from the sea.

**Sides and level**

- The game starts with the sides and level that the command line asked for, or else the loaded
  record's, or else as the Best Man against normal.
- A change of sides or level is made before the next prompt or swing. Making it sets just that
  setting, and leaves the turn, the bridges, the guests, the barges and the locks alone.
- On a side that a person plays, every swing comes from the prompt. On any other, it's the
  computer's choice, at the level in force.

**Keeping a game**

- Every swing in a game's history was allowed, and every position in it is the one that the swing
  before led to, whether it was played or loaded. A record's opening has neither side home, and its
  first swing is the Best Man's.
- Going back to a round keeps exactly the swings before it, and is refused just when the game didn't
  reach that round while still in play.
- Catching up on one of the computer's past turns, as loading does, uses the same random numbers as
  playing that turn, at any level.
- Files are only written by the library's saves, which write the whole file or nothing.
- An existing file is only replaced if it holds text that this run remembers as its own. Loading
  with `--round` remembers nothing. That it's the right file, and that file's latest text, is only
  tested.

**Where the proofs stop**

- They start from what the prompt hands to the game. That this is the swing or change that you
  typed, and that none is dropped on the way, is only tested.
- A guest's plain count is only proved to be from 0 to 10. Forks, the bell, the computer's score and
  the count that's shown go by it as the program makes it.
- Making a swing is proved to finish. Neither that nor the computer's choice can crash, short of
  running out of stack or memory. The other proofs are about calls that return.
- They don't show that the score is a good guide to winning, or that a trial game makes a town fair.
- They take the library's saves on trust. Those can miss a change that another program makes in the
  instant before the file is replaced.
- They say nothing of what's printed, except that any standing that `try` works out is the one after
  the swing.

## What's only tested

- That the count shown for a guest is exactly the fewest swings that allowed play needs to get them
  home, and likewise for a barge if no guest gets in its way.
- Looking up a barge's count by its place, and that right is clockwise.
- Which swings easy overlooks, which of two equally good swings the computer picks, and the weights
  in its score.
- The session: which side each word after `play` stands for, when the map is drawn, that looking
  around leaves the computer's play alone, and that `try` prints what the swing goes on to do.
- The map (which shows each guest exactly once), the commentary, the history, the verdict and the
  commands.
- That a record's text is written and read correctly, that its comments are kept, and that a refusal
  names the first bad line.
- Which file a name or a link stands for, that a moved file is still saved and a copy isn't, and
  that a removed file is made again.
- That a loaded game as a whole goes on as the unbroken one would, even after a change of sides.
- That the file is saved after every swing and change of setting, and that a kill, a power cut or a
  failing disk leaves a whole record.
- Where guests and barges start, and that a town's number gives the same game each time.
- That the rest of the program neither crashes nor hangs. Its indexes and sums are checked at run
  time, where the compiler couldn't prove them safe.
