// Adds random comments to a wall's drawing.
import random
import ./walls { Wall, alphabet, wall_size }

// Comments often touch their row, and lie against the wiring of the rows above and below it.
pub fn with_comments(take wall: Wall, seed: Int) -> Wall {
  var rng = random.new(seed)
  symbols = "{alphabet.replace("\n", "")}//\t階é".char_list()
  gaps: [Str] = ["", "", " ", " \t"]
  endings: [Str] = ["", "", "\r", "\r \t\r"]
  for row in 0..wall_size {
    if rng.below(4) == 0 { continue }
    var comment = "{gaps[rng.below(gaps.size)]}//"
    for _ in 0..rng.below(wall_size) { comment.push_char(symbols[rng.below(symbols.size)]) }
    wall.comments[row] = comment + endings[rng.below(endings.size)]
  }

  wall
}
