# Swing Bridge Wedding

This is a board game for the terminal, in which two sides want different things from the same 24
bridges. The **Best Man** must bring four scattered wedding guests to the church, and the
**Harbormaster** must get four barges to the sea. They take turns swinging a bridge, which either
makes a street for the guests or opens a channel for the barges. The computer can play either side.

## A first swing

Run `stet build` to make the program, which is `tmp/main`. In this example the player is the Best
Man, and types two lines: `c2 left` and then `quit`. The computer replies as the Harbormaster.

```
$ tmp/main --town 7
SWING BRIDGE WEDDING, town 7
Guests B G V P head for the church /+\ and barges [1] for the sea.
Bridges that lie / or \ are streets, | or - are channels, and (o) is locked.
To swing one, type c2 left or c2 right. Type help for the rules.

           A         B         C         D         E         F
   .-----.   .-----.   .-----.   .-----.   .-----.   .-----.   .-----.
   :  B  : ~ :     :[1]:     :[1]:     :[1]:     :[1]:  V  : ~ :     :
   '-----'\  '-----'  /'-----'\  '-----'  /'-----'\  '-----'  /'-----'
 1    ~    o    ~    o    ~    o    ~    o    ~    o    ~    o    ~    1
   .-----.  \.-----./  .-----.  \.-----./  .-----.  \.-----./  .-----.
   :     : ~ :     : ~ :     : ~ :     : ~ :     : ~ :     : ~ :     :
   '-----'  /'-----'\  '-----'\  '-----'  /'-----'  /'-----'\  '-----'
 2    ~    o    ~    o    ~    o    ~    o    ~    o    ~    o    ~    2
   .-----./  .-----.  \.-----.  \__/+\__/  .-----./  .-----.  \.-----.
   :     : ~ :     : ~ :     : ~ #     # ~ :     : ~ :     : ~ :  G  :
   '-----'   '-----'  /'-----'  /#######  /'-----' | '-----'   '-----'
 3    ~  --o--  ~    o    ~    o    ~    o    ~    o    ~  --o--  ~    3
   .-----.   .-----./  .-----./  .-----./  .-----. | .-----.   .-----.
   :     : ~ :     : ~ :     : ~ :     : ~ :     : ~ :     : ~ :     :
   '-----'  /'-----'   '-----' | '-----'\  '-----'  /'-----'\  '-----'
 4    ~    o    ~  --o--  ~    o    ~    o    ~    o    ~    o    ~    4
   .-----./  .-----.   .-----. | .-----.  \.-----./  .-----.  \.-----.
   :     : ~ :     : ~ :     : ~ :     : ~ :  P  : ~ :     : ~ :     :
   '-----'   '-----'   '-----'   '-----'   '-----'   '-----'   '-----'
   ~~~~~~~~~~~~~~~~~~~~~~~~~~~~~ THE SEA ~~~~~~~~~~~~~~~~~~~~~~~~~~~~~
Swings still needed: party 8, barges 13.
Round 1 of 20. Your swing, Best Man?
c2 left
The Best Man swings C2 to - (opening a channel).
The Bride steps onto A1.
The Groom steps onto F2.
The Piper steps onto D4.
The Harbormaster swings C1 to - (opening a channel).
A barge sails through C1 as far as C3.

           A         B         C         D         E         F
   .-----.   .-----.   .-----.   .-----.   .-----.   .-----.   .-----.
   :     : ~ :     :[1]:     : ~ :     :[1]:     :[1]:  V  : ~ :     :
   '-----'\  '-----'  /'-----'   '-----'  /'-----'\  '-----'  /'-----'
 1    ~    B    ~    o    ~ --(o)-- ~    o    ~    o    ~    o    ~    1
   .-----.  \.-----./  .-----.   .-----./  .-----.  \.-----./  .-----.
   :     : ~ :     : ~ :     : ~ :     : ~ :     : ~ :     : ~ :     :
   '-----'  /'-----'\  '-----'   '-----'  /'-----'  /'-----'\  '-----'
 2    ~    o    ~    o    ~  --o--  ~    o    ~    o    ~    G    ~    2
   .-----./  .-----.  \.-----.   __/+\__/  .-----./  .-----.  \.-----.
   :     : ~ :     : ~ :     :[1]#     # ~ :     : ~ :     : ~ :     :
   '-----'   '-----'  /'-----'  /#######  /'-----' | '-----'   '-----'
 3    ~  --o--  ~    o    ~    o    ~    o    ~    o    ~  --o--  ~    3
   .-----.   .-----./  .-----./  .-----./  .-----. | .-----.   .-----.
   :     : ~ :     : ~ :     : ~ :     : ~ :     : ~ :     : ~ :     :
   '-----'  /'-----'   '-----' | '-----'\  '-----'  /'-----'\  '-----'
 4    ~    o    ~  --o--  ~    o    ~    P    ~    o    ~    o    ~    4
   .-----./  .-----.   .-----. | .-----.  \.-----./  .-----.  \.-----.
   :     : ~ :     : ~ :     : ~ :     : ~ :     : ~ :     : ~ :     :
   '-----'   '-----'   '-----'   '-----'   '-----'   '-----'   '-----'
   ~~~~~~~~~~~~~~~~~~~~~~~~~~~~~ THE SEA ~~~~~~~~~~~~~~~~~~~~~~~~~~~~~
Swings still needed: party 9, barges 8.
Round 2 of 20. Your swing, Best Man?
quit
The wedding is postponed. Goodbye!
```

The boxes are islands, and each `o` is the middle of a bridge, which is named by its column and row.
The guests are the Bride, the Groom, the Vicar and the Piper. The line under the map is the
*standing*, which says how many swings each side's routes still need. Here the player opened a
channel, which helped the barges more than the party.

## The rules

- The Best Man swings first. A swing turns one bridge a notch, and right is clockwise, through `|`
  `/` `-` `\`. The diagonals are streets, and the other two are channels.
- The bridge just swung is locked both ways for one turn, and you can't take back your last swing.
- After the Best Man's swing, each guest takes a step toward the church if they can. Whoever is on a
  bridge's span rides around with it, and may step off on a new island.
- After the Harbormaster's swing, each barge sails as far as it can. No barge passes a span that has
  a guest on it.
- The first side home wins. The bell rings after 20 rounds, and then the side whose remaining routes
  need fewer swings wins. If they are level, it's a draw.

## Playing

    tmp/main                              # be the Best Man, in a random town
    tmp/main --play barges --level easy   # be the Harbormaster, against the easy computer
    tmp/main --play both --town 7         # let two people play, in the town above
    tmp/main --play neither               # watch the computer play itself

You can type any of these on your turn. Only a swing uses the turn up.

| Type | What it does |
|-|-|
| `c2 left`, `c2 right` | It swings bridge C2 that way. |
| `c2 /` | It swings C2 to that shape. |
| `try c2 left` | It says what the swing would do, without making it. |
| `routes` | It says how many swings each guest and barge still needs. |
| `hint` | It suggests a swing. |
| `history` | It lists the swings so far, with the standing after each. |
| `play party` | It sets the sides that people play, to `party`, `barges`, `both` or `neither`. |
| `level easy` | It sets the computer's level, to `easy`, `normal` or `hard`. |
| `save FILE` | It saves the game, and keeps saving it. |
| `map`, `help`, `quit` | They draw the map again, explain the game, and leave it. |

New sides hold from that very turn, and a new level from the computer's next swing. So if you give
up the side whose turn it is, the computer swings straight away, and after `play neither` it plays
on to the end.

## Keeping a game

    tmp/main --save game.txt                      # save from the start
    tmp/main --load game.txt --save game.txt      # carry on, and keep saving
    tmp/main --load game.txt --round 5            # try again from the start of round 5
    tmp/main --load game.txt --play both          # --play and --level override the record

**Saving.** Nothing is saved until `save` or `--save` names a file. The whole game is then written
there, with the settings in force, and written again after every swing or change of setting until
you name another file. An existing file is only replaced if this run saved it, or loaded it without
`--round`, and nobody has changed it since. If a save fails, you're told why and play goes on, with
the earlier file still in use.

**Loading.** `--load` lists the swings so far and carries on, just as the unbroken game would have.
A finished game shows its last map and verdict. `--round N` keeps only the swings before round N,
which the game must have reached while still in play. It keeps the record's latest settings, so you
may need `--play` as well: after `play neither`, there's no turn to retry.

**Setting a puzzle.** A saved game is a text file called a *record*, and you can write one yourself:

    town 7
    play party
    level normal
    bridges \/\/\/ /\\//\ -///|- /-|\/\
    guests 1,1 7,3 6,1 5,5
    barges B1 C1 D1 E1
    C2 -
    C1 -

- The first six lines, in this order, give the settings and the opening. The opening counts,
  whatever the town's number would deal.
- Bridges go row by row from the north. The Bride, Groom, Vicar and Piper are each on an island
  (column,row from the northwest, so the church is `4,3`) or a span (`C2`). Each barge is above a
  bridge, or at `sea`.
- The swings follow, the Best Man's first, in any form that a player may type.
- Letter case, extra spaces and blank lines are ignored.
- Lines that start with `#` are comments. Every save keeps them, each after the line that it
  followed, except that `--round` drops those that follow a dropped swing.

## Finer points

You don't need these to play, and NOTES.md has the smaller rules still.

**The two counts.** The count that's *shown* in `routes`, `try`, `history` and the standing is the
number of swings that a route needs if nobody interferes. A guest's allows for the swings that the
Best Man may not make next. A barge with an open, empty bridge ahead is counted from where the
Harbormaster's next turn could leave it. The *plain count* allows for neither of those things. The
computer goes by the plain count, and at a fork a guest or a barge takes the way where it's lower.
It's also what's shown for a side with no swing left, so locks don't count at the bell.

**Moving a saved file.** A file stays this run's own while the name that it was last saved or loaded
by still leads to that very file, and nobody has changed it. So saving goes on if a folder above
`../a` is renamed, or if the file or its folder moves and the link to it follows. If the file is
removed, it's made again, even through a link.

A link that's turned to a copy is refused, even if the copy is identical. So is a moved file that
none of its old names leads to any more, such as `kept/a` after `--save saves/a` and `mv saves
kept`. Save under a new name then. To tell its files from copies, the game keeps the latest 64 of
them open, so quit before you eject their disk.

**When the game can't start.** The whole record is checked first. It's refused for a malformed or
missing line, an opening with a side already home, a forbidden swing or a swing after the end. The
program then exits with 1, and gives the reason and the first bad line on standard error. It also
exits with 1 for a file that can't be read, a round that wasn't reached, or a `--save` that can't
start. Giving `--town` with `--load`, or `--round` without it, is a usage error, and exits with 2.
A save that fails during play doesn't change the exit code from 0, even if it's the game's last.

## What's proved

Stet's compiler proves what follows for every position and every allowed swing. You can check it
with `stet prove`.

**Bridges and turns.** The Best Man swings first, the sides take turns, and only the side that swung
moves. A swing changes one bridge between street and channel. The reply can't move that bridge, and
the swing after that can't put it back. No other swing is refused until the game ends, so there's
always one to make.

**Guests and barges.** Each guest is on exactly one island or span, which their type ensures. In a
turn they stay there, or step between a street and an island that it rests on. A barge only passes
bridges that are open and have nobody on them. On their side's turn, every guest who can step nearer
the church does, the others stay put, and every barge sails until it's stopped. At a fork, each goes
the way with the lower plain count, and breaks a tie as NOTES.md says.

**The ending.** The game is over exactly when a side is home or 40 swings have been made, and then
no swing is allowed. No swing brings both sides home. The winner is the side that's home, or else
the side with the lower total of plain counts. If the totals are level, it's a draw.

**The counts.** A barge's plain count is the fewest swings that would clear a way to the sea from
where it is now, including those that land a rider. It may really need more, if a guest steps on
later. A side's total counts the route from each place once.

For a guest, or a barge that's about to sail, the count to be shown is the least that their side's
next turn can give. A turn gives the plain count from where it leaves them, plus one unless it only
passes the time. The swings that are tried are just those that the rules would allow on that turn,
if any swing before it is made elsewhere. For a stopped barge, and for a side with no swing left,
the count to be shown is the plain one. So once the game is over, the totals are the ones that the
bell goes by.

**The computer.** It only picks allowed swings. At every level, if any swing wins at once, it picks
one that does. Otherwise, normal picks a swing with the best score two swings ahead, and hard four,
assuming that both sides play their best. The score puts a win above any lead in the routes, and
above any win that's a round or more later. A town is only dealt if a trial game in it ended with
the party home, and the barges at most two swings from the sea.

**Sides and level.** The game starts with the sides and level that the command line asked for, or
else the loaded record's, or else with you as the Best Man against normal. A change is made before
the next prompt or swing. It sets just that setting, and leaves the turn, the bridges, the guests,
the barges and the locks alone. On a side that a person plays, every swing comes from the prompt. On
any other, it's the computer's choice, at the level in force.

**Loading.** Whether a game was played or loaded, every swing in its history was allowed, and every
position is the one that the swing before led to. A record's opening has neither side home, and its
first swing is the Best Man's. Going back to a round keeps exactly the swings before it, and is
refused just when the game didn't reach that round while still in play. Catching up on one of the
computer's past turns uses the same random numbers as playing that turn, at any level.

**Saving.** Files are only written by the library's saves, which write the whole file or nothing. An
existing file is only replaced if it holds text that this run remembers as its own, and loading with
`--round` remembers nothing. Only tests check that it's the right file, and that file's latest text.

### Where the proofs stop

- They start from what the prompt hands to the game. Only tests check that this is the swing or
  change that you typed, and that none is dropped on the way.
- They say nothing of what's printed, except that any standing that `try` works out is the one after
  the swing.
- A guest's plain count is only proved to be from 0 to 10. Forks, the bell, the computer's score and
  the count that's shown go by it as the program makes it.
- They don't show that the score is a good guide to winning, or that a trial game makes a town fair.
- They take the library's saves on trust. Those can miss a change that another program makes in the
  instant before the file is replaced.
- Making a swing is proved to finish. Neither that nor the computer's choice can crash, short of
  running out of stack or memory. The other proofs are about calls that return.

## What's only tested

Tests try examples, and can't cover every case as a proof does. You can run them with `stet test
--scripts`.

**The town and the counts.** Tests check where guests and barges start, that a town's number gives
the same game each time, and that right is clockwise. They check that the count shown for a guest is
exactly the fewest swings that allowed play needs to get them home, and likewise for a barge if no
guest gets in its way. Looking up a barge's count by its place is only tested too.

**The computer.** Tests check which swings easy overlooks, which of two equally good swings the
computer picks, and the weights in its score. They also check that looking around leaves its play
alone.

**What you type and see.** Tests check the commands, including which side each word after `play`
stands for, and that `try` prints what the swing goes on to do. They check the commentary, the
history, the verdict, when the map is drawn, and that it shows each guest exactly once.

**Records.** Tests check that a record's text is written and read correctly, that its comments are
kept, and that a refusal names the first bad line. They check that a loaded game as a whole goes on
as the unbroken one would, even after a change of sides.

**Files.** Tests check that the file is saved after every swing and change of setting, and that a
kill, a power cut or a failing disk leaves a whole record. They check which file a name or a link
stands for, that a moved file is still saved and a copy isn't, and that a removed file is made
again.

**Crashes.** Only tests check that the rest of the program neither crashes nor hangs. Its indexes
and sums are checked at run time, where the compiler couldn't prove them safe.
