// The four ways that a slice can lie in a glue-up.
import vectors { vec2 }
import ./shapes { Point }

pub table Flip | word: Str | swaps_ends: Bool | swaps_sides: Bool {
  as_cut       | "as-cut"  | false            | false
  // Rolled onto its other face.
  flipped      | "flipped" | false            | true
  // Spun half a turn, with the same face up.
  turned       | "turned"  | true             | true
  // End over end, onto its other face.
  tumbled      | "tumbled" | true             | false
}

pub fn Flip.from_word(word: Str) -> Flip? {
  claim every flip: Flip { (result == flip) == (word == flip.word) }

  for flip in Flip.all {
    if flip.word == word { return flip }
  }

  none
}

// Where a point of a row goes.
pub fn Flip.apply(self, point: Point) -> Point {
  // The wood moves as README.md says for the word that the woodworker writes and reads.
  claim identical((result.x, result.y), match @word {
    "flipped" => (point.x, -point.y)
    "turned" => (-point.x, -point.y)
    "tumbled" => (-point.x, point.y)
    else => (point.x, point.y)
  })

  vec2(if @swaps_ends { -point.x } else { point.x }, if @swaps_sides { -point.y } else { point.y })
}
