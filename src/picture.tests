import ./channels { Berth }
import ./fixtures { above, island, right, span, spans }

test "a town in the middle of a game" {
  now = Game(
    spans(:rising, `A1\ B2- C1| D3| E2\ F3- B4|`),
    [span("B2"), island(3, 2), island(6, 4), span("B2")],
    [above("A1"), above("E3"), above("E3"), :at_sea],
  ).after(right("D1"))
  expect draw(now) == [
    `           A         B         C         D         E         F`,
    `   .-----.   .-----.   .-----.   .-----.   .-----.   .-----.   .-----.`,
    `   :     :[1]:     : ~ :     : ~ :     : ~ :     : ~ :     : ~ :     :`,
    `   '-----'\  '-----'  /'-----' | '-----'   '-----'  /'-----'  /'-----'`,
    ` 1    ~    o    ~    o    ~    o    ~ --(o)-- ~    o    ~    o    ~    1`,
    `   .-----.  \.-----./  .-----. | .-----.   .-----./  .-----./  .-----.`,
    `   :     : ~ :     : ~ :     : ~ :     : ~ :     : ~ :     : ~ :     :`,
    `   '-----'  /'-----'   '-----'  /'-----'  /'-----'\  '-----'  /'-----'`,
    ` 2    ~    o    ~  --BP-- ~    o    ~    o    ~    o    ~    o    ~    2`,
    `   .-----./  .-----.   .-----./  __/+\__/  .-----.  \.-----./  .-----.`,
    `   :     : ~ :     : ~ :     : ~ #  G  # ~ :     :[2]:     : ~ :     :`,
    `   '-----'  /'-----'  /'-----'  /####### | '-----'  /'-----'   '-----'`,
    ` 3    ~    o    ~    o    ~    o    ~    o    ~    o    ~  --o--  ~    3`,
    `   .-----./  .-----./  .-----./  .-----. | .-----./  .-----.   .-----.`,
    `   :     : ~ :     : ~ :     : ~ :     : ~ :     : ~ :     : ~ :     :`,
    `   '-----'  /'-----' | '-----'  /'-----'  /'-----'  /'-----'  /'-----'`,
    ` 4    ~    o    ~    o    ~    o    ~    o    ~    o    ~    o    ~    4`,
    `   .-----./  .-----. | .-----./  .-----./  .-----./  .-----./  .-----.`,
    `   :     : ~ :     : ~ :     : ~ :     : ~ :     : ~ :     : ~ :  V  :`,
    `   '-----'   '-----'   '-----'   '-----'   '-----'   '-----'   '-----'`,
    `   ~~~~~~~~~~~~~~~~~~~~~~~~~~~ THE SEA [1] ~~~~~~~~~~~~~~~~~~~~~~~~~~~`,
  ]
}

fn expect_each_drawn_once(now: Game) {
  lines = draw(now)
  land = lines[1..lines.size - 1].join("\n")
  for guest in Guest.all { expect land.count(guest.initial) == 1 }
  expect [1, 2, 3, 4].sum(size => size * lines.join("\n").count("[{size}]")) == 4
  expect lines.all(line => line.size < 80)
}

test "every guest and barge is drawn exactly once" (
  layout: town.Spans,
  guests: [Place; 4],
  barges: [Berth; 4],
  swing: game.Swing,
) {
  now = Game(layout, guests, barges)
  expect_each_drawn_once(now)
  if now.allows(swing) { expect_each_drawn_once(now.after(swing)) }
}

test "a crowd fits on one span, even a locked one" {
  bridge = each(town.bridges)
  crowded = Game(spans(:rising), [Place.span(bridge); 4], [Berth.above(bridge); 4])
  expect_each_drawn_once(crowded.after(game.Swing { bridge, spin: each(town.Spin.all) }))
}
