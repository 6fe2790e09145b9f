# Swing Bridge Wedding

An unequal connection game for the terminal. The **Best Man** must bring four scattered wedding
guests to the church, and the **Harbormaster** must get four barges to the sea. They take turns
swinging the same 24 bridges, and the computer plays either side.

               A         B         C         D         E         F
       .-----.   .-----.   .-----.   .-----.   .-----.   .-----.   .-----.
       :  B  : ~ :     :[1]:     :[1]:     :[1]:     :[1]:  V  : ~ :     :
       '-----'\  '-----'  /'-----'\  '-----'  /'-----'\  '-----'  /'-----'
     1    ~    o    ~    o    ~    o    ~    o    ~    o    ~    o    ~    1
       .-----.  \.-----./  .-----.  \.-----./  .-----.  \.-----./  .-----.
       :     : ~ :     : ~ :     : ~ :     : ~ :     : ~ :     : ~ :     :
       '-----'  /'-----'\  '-----'\  '-----'  /'-----'  /'-----'\  '-----'
     2    ~    o    ~    o    ~    o    ~    o    ~    o    ~    o    ~    2
       .-----./  .-----.  \.-----.  \__/+\__/  .-----./  .-----.  \.-----.
       :     : ~ :     : ~ :     : ~ #     # ~ :     : ~ :     : ~ :  G  :
       '-----'   '-----'  /'-----'  /#######  /'-----' | '-----'   '-----'
     3    ~  --o--  ~    o    ~    o    ~    o    ~    o    ~  --o--  ~    3
       .-----.   .-----./  .-----./  .-----./  .-----. | .-----.   .-----.
       :     : ~ :     : ~ :     : ~ :     : ~ :     : ~ :     : ~ :     :
       '-----'  /'-----'   '-----' | '-----'\  '-----'  /'-----'\  '-----'
     4    ~    o    ~  --o--  ~    o    ~    o    ~    o    ~    o    ~    4
       .-----./  .-----.   .-----. | .-----.  \.-----./  .-----.  \.-----.
       :     : ~ :     : ~ :     : ~ :     : ~ :  P  : ~ :     : ~ :     :
       '-----'   '-----'   '-----'   '-----'   '-----'   '-----'   '-----'
       ~~~~~~~~~~~~~~~~~~~~~~~~~~~~~ THE SEA ~~~~~~~~~~~~~~~~~~~~~~~~~~~~~

- A swing turns one bridge a notch, through `|` `/` `-` `\`. The diagonals are streets, and the
  other two are channels. The bridge just swung is locked, and you can't take back your last swing.
- After the Best Man's swing, each guest (B, G, V, P) takes a step toward the church if they can.
  Whoever is on a span rides around with it, and may step off on a new island.
- After the Harbormaster's swing, each barge (`[1]`) sails as far as it can. No barge passes a span
  that has a guest on it.
- The first side home wins. The bell rings after 20 rounds, and then the side whose remaining
  routes need fewer swings wins.

## Playing

    stet build
    tmp/main                              # be the Best Man, in a random town
    tmp/main --play barges --level easy   # the levels are easy, normal and hard
    tmp/main --play both --town 7         # two people, in the town above
    tmp/main --play neither               # watch the computer play itself

Swing a bridge by typing `c2 left` or `c2 right`, or the shape that you want, as in `c2 |`.
`try c2 left` says what a swing would do, and `history` lists the swings so far, with the standing
after each. There are also `routes`, `hint`, `map`, `help` and `quit`.

## What's proved

For every position and every allowed swing:

**Bridges and turns**

- A swing changes one bridge between street and channel. The reply can't move that bridge, and the
  swing after that can't put it back. Until the game ends, no other swing is refused, so there's
  always one to make.
- The Best Man swings first, the sides take turns, and only the side that swung moves.

**Guests and barges**

- A barge only passes bridges that are open and have nobody on them, and a guest only steps on or
  off a bridge while it's a street.
- Each guest is on exactly one island or span, which their type ensures. In a turn they stay there,
  or step between a span and an island that it rests on.
- On their side's turn, every guest who can step nearer the church does, the others stay put, and
  every barge sails until it's stopped. At a fork, each goes the way that NOTES.md says.
- The chart of the barges' routes has the fewest swings to the sea from above each bridge, including
  those that it takes to land a rider. It doesn't foresee guests who will step on later.
- A side's total counts the route from each place once.

**The ending**

- The game is over exactly when a side is home or 40 swings have been made, and then no swing is
  allowed. No swing brings both sides home.
- The winner is the side that's home, or else the side whose routes need fewer swings. If they are
  level, it's a draw.

**The computer**

- It only picks allowed swings. At every level, if any swing wins at once, it picks one that does.
- Otherwise no allowed swing scores better than its pick against best play, looking two swings
  ahead on normal and four on hard.
- Its score puts a win above any lead in the routes, and above any win that's a round or more later.
- It plays at the level that the command line asked for.
- A town is only dealt if its trial game ended with the party home, and the barges at most two
  swings from the sea.

**Where the proofs stop**

- The swings that a guest's route needs are only proved to be from 0 to 10. Forks, the bell and the
  computer's score go by that count as the program makes it.
- Making a swing is proved to finish. Neither that nor the computer's choice can crash, short of
  running out of stack or memory. The other proofs are about calls that return.
- They don't show that the score is a good guide to winning, or that a trial game makes a town fair.
- They say nothing of what's printed, except that any standing that `try` works out is the one after
  the swing.

## What's only tested

- That a guest's count is the fewest swings that would really get them home.
- Looking a barge up in the chart, and that right is clockwise.
- Which swings easy overlooks, which of two equally good swings the computer picks, and the weights
  in its score.
- The session: who is asked for each swing, that it's then the one made, that looking around costs
  no turn, and that `try` prints what the swing goes on to do.
- The map (which shows each guest exactly once), the commentary, the verdict and the commands.
- Where guests and barges start, and that a town's number gives the same game each time.
- That the rest of the program neither crashes nor hangs. Its indexes and sums are checked at run
  time, where the compiler couldn't prove them safe.
