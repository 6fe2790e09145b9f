# Swing Bridge Wedding

An unequal connection game for the terminal. The **Best Man** must bring four scattered wedding
guests to the church, and the **Harbormaster** must get four barges to the sea. They take turns
swinging the same 24 bridges, and the computer plays either side.

               A         B         C         D         E         F
       .-----.   .-----.   .-----.   .-----.   .-----.   .-----.   .-----.
       :     :[1]:     :[1]:     : ~ :     :[1]:     :[1]:  P  : ~ :  G  :
       '-----'  /'-----'\  '-----'\  '-----'  /'-----'  /'-----'  /'-----'
     1    ~    o    ~    o    ~    o    ~    o    ~    o    ~    o    ~    1
       .-----./  .-----.  \.-----.  \.-----./  .-----./  .-----./  .-----.
       :     : ~ :     : ~ :     : ~ :     : ~ :     : ~ :     : ~ :     :
       '-----'  /'-----'  /'-----'  /'-----'  /'-----'  /'-----'  /'-----'
     2    ~    o    ~    o    ~    o    ~    o    ~    o    ~    o    ~    2
       .-----./  .-----./  .-----./  __/+\__/  .-----./  .-----./  .-----.
       :     : ~ :     : ~ :     : ~ #     # ~ :     : ~ :     : ~ :     :
       '-----'  /'-----'  /'-----'\  ####### | '-----'   '-----'   '-----'
     3    ~    o    ~    o    ~    o    ~    o    ~  --o--  ~  --o--  ~    3
       .-----./  .-----./  .-----.  \.-----. | .-----.   .-----.   .-----.
       :     : ~ :     : ~ :     : ~ :     : ~ :     : ~ :     : ~ :     :
       '-----'  /'-----'  /'-----'\  '-----'\  '-----' | '-----'   '-----'
     4    ~    o    ~    o    ~    o    ~    o    ~    o    ~  --o--  ~    4
       .-----./  .-----./  .-----.  \.-----.  \.-----. | .-----.   .-----.
       :     : ~ :     : ~ :     : ~ :  V  : ~ :     : ~ :  B  : ~ :     :
       '-----'   '-----'   '-----'   '-----'   '-----'   '-----'   '-----'
       ~~~~~~~~~~~~~~~~~~~~~~~~~~~~~ THE SEA ~~~~~~~~~~~~~~~~~~~~~~~~~~~~~

- A swing turns one bridge a notch, through `|` `/` `-` `\`. The diagonals are streets, and the
  other two are channels. The bridge just swung is locked, and you can't take back your last swing.
- After the Best Man's swing, each guest (B, G, V, P) takes a step toward the church if they can.
  Whoever is on a span rides around with it, and may step off on a new island.
- After the Harbormaster's swing, each barge (`[1]`) sails as far as it can. No barge passes a span
  that has a guest on it.
- The first side home wins. The bell rings after 20 rounds, and then the side whose remaining
  routes need fewer swings wins.

## Playing

    stet build
    tmp/main                              # be the Best Man, in a random town
    tmp/main --play barges --level easy   # the levels are easy, normal and hard
    tmp/main --play both --town 7         # two people, in the town above
    tmp/main --play neither               # watch the computer play itself

Swing a bridge by typing `c2 left` or `c2 right`, or the shape that you want, as in `c2 |`.
`try c2 left` says what a swing would do. There are also `routes`, `hint`, `map`, `help` and `quit`.

## What's proved

For every position and every allowed swing:

- A barge only passes bridges that are open and have nobody on them, and a guest only steps on or
  off a bridge while it's a street.
- Each guest is on exactly one island or span, which their type ensures. In a turn they stay there,
  or step between a span and an island that it rests on.
- A swing changes one bridge between street and channel. The reply can't move that bridge, and the
  swing after that can't put it back.
- The computer only picks allowed swings. At every level, if any swing wins at once, it picks one
  that does. That includes a win at the bell, going by the routes as the program counts them.
- A game has at most 40 swings.

## What's only tested

- Counting the routes, and the computer's look-ahead, against slow models.
- That guests walk whenever they can, and which way guests and barges go at a fork.
- That every other swing is allowed, and that play stops as soon as a side is home.
- The map (which shows each guest exactly once), the commentary, the verdict and the commands.
- Dealing a town, and that the program neither crashes nor hangs in whole games.
