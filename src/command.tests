import ./fixtures { above, bridge, endgame, island, left, right, spans }

// Every bridge lies /, but for D3, which was just swung.
fn position() -> Game {
  endgame(spans(:rising), island(0, 0), above("A1")).after(left("D3"))
}

test "a swing can be given by its spin or by its shape" {
  expect parse(each("C2 left", "c2 l", "c2|", "  C2 \t | "), position()) == :swing(left("C2"))
  expect parse(each("F4 RIGHT", "f4r", "f4 -"), position()) == :swing(right("F4"))
}

test "try and the commands of one word are understood" {
  expect parse("try  a1 -", position()) == :preview(right("A1"))
  expect parse(" History", position()) == :history
  expect ["hint", "Routes", "map", "help", "?", "quit", "q"].map(word => parse(word, position()))
    == [:hint, :routes, :map, :help, :help, :quit, :quit]
}

test "a file's name keeps its capitals and inner spaces" {
  expect parse(" SAVE   My  Gäme.txt \t", position()) == :save("My  Gäme.txt")
  expect parse(each("save", "save  ", "saved a"), position()) fails :unknown
}

test "save and try need a space straight after them, and then text" {
  expect parse("save \tgame", position()) == :save("game")
  expect parse("TRY \tA1 -", position()) == :preview(right("A1"))
  expect parse(
    each("save\tgame", "save\t game", "try\ta1 -", "try\t a1 -"),
    position(),
  ) fails :unknown
  expect parse(concat([each("save game", "try a1 -"), [0xff]]), position()) fails :unknown
}

test "sides are named in any case, with any spaces" {
  humans = each(Humans.all)
  typed = each("play {humans.name}", " Play  {humans.name.upper_ascii()} ", "PLAY\t{humans.name}")
  expect parse(typed, position()) == :change(:play(humans))
}

test "play with anything else after it, or nothing, has its own advice" {
  typed = each("play", " PLAY ", "play groom", "play both now", "play easy", "play c2 left")
  expect parse(typed, position()) fails :unknown_sides
  expect parse(concat(["play ", [0xff]]), position()) fails :unknown_sides
  expect parse(each("player", "playboth", "try play both"), position()) fails :unknown
}

test "a level is named in any case, with any spaces" {
  level = each(Level.all)
  typed =
    each("level {level.name}", "  LEVEL \t {level.name.upper_ascii()} ", "Level\t{level.name}")
  expect parse(typed, position()) == :change(:level(level))
}

test "level with anything else after it, or nothing, has its own advice" {
  typed = each("level", " Level ", "level 3", "level easy hard", "level both", "level é")
  expect parse(typed, position()) fails :unknown_level
  expect parse(concat(["level easy", [0xff]]), position()) fails :unknown_level
  expect parse(each("levels", "leveleasy", "try level easy"), position()) fails :unknown
}

test "the bridge just swung is refused, whichever way" {
  expect parse(each("d3 left", "d3 right", "d3 /", "try d3 r"), position()) fails :bad_swing(
    :locked(_)
  )
}

test "a shape that one swing can't reach is refused, with the ones that it can" {
  typed = each("c2", "c2 /", `c2 \`, "c22 l", "c2 l r")
  expect parse(typed, position()) fails :bad_swing(:wrong_way(_, :rising))
  expect BadSwing.wrong_way(bridge("C2"), :rising).advice(position())
    == "C2 lies / now. It can swing left to | or right to -"
}

test "taking back your own swing is refused, and isn't suggested" {
  now = position().after(left("F4"))
  expect parse(each("d3 right", "d3 /", "try d3 r"), now) fails :bad_swing(:taking_back(_))
  expect BadSwing.wrong_way(bridge("D3"), :upright).advice(now)
    == `D3 lies | now. It can swing left to \`
}

test "a line that names no command and no bridge is unknown" {
  expect parse(
    each("", "g1 l", "a5 l", "a0 l", "try", "undo", "aé", "🌉"),
    position(),
  ) fails :unknown
  expect parse([0xff, 0xfe], position()) fails :unknown
}

test "a swing that the program suggests can be typed back" (swing: Swing) {
  now = position()
  if now.allows(swing) {
    expect parse(notation.write(now, swing), now) == :swing(swing)
  }
}
