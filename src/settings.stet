// The two settings that a player can change during a game: who plays, and at what level.
import ./computer { Level }
import ./game { Side }

// The sides that people play. The computer plays the rest.
pub type Humans = party | barges | both | neither

pub table is_human(humans: Humans, side: Side) -> Bool {
  :party or :both  | :party  => true
  :barges or :both | :barges => true
  _                | _       => false
}

pub type Change = play(Humans) | level(Level)
