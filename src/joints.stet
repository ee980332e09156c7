// Measures how well the stripes line up where two slices meet.
import vectors { vec2 }
import ./flips { Flip }
import ./lengths { Ruler }
import ./panels { Row }
import ./plan { WoodId }
import ./shapes

// A stretch of one wood along a slice's side, in whole steps.
data Stripe { start: Int, end: Int, wood: WoodId }

fn Stripe.slide(edit self, to_right: Int) {
  @start += to_right
  @end += to_right
}

// The stripes on a slice's two sides, each from left to right.
pub type Sides { top: List<Stripe>, bottom: List<Stripe> }

// The sides are read this far into the wood, so that a piece that only touches one doesn't count.
// It's barely past the slack, since each slanted stripe is read a little out of place in there.
const depth = 2.5 * shapes.slack

// After an angle, or a length such as 0.6666667 in, a cut that's meant to follow a glue line can
// miss it by a few steps. Wood that's thinner than this is such a film, and the side is read
// beneath it.
const film_nanometers = 100.0

// How far from a row's middle one of its sides is read. `outward` is -1 for the top, or else 1.
fn reading_distance(row: Row, outward: F64, ruler: Ruler) -> F64 {
  film = film_nanometers * F64(ruler.steps) / F64(ruler.unit.nanometers)
  side = F64(row.width) / 2.0
  var distance = side
  for piece in row.pieces {
    (inner, _) = piece.shape.extent(vec2(0.0, outward))
    if side - inner < min(film, side / 2.0) { distance = min(distance, inner) }
  }

  distance - depth
}

fn stripes_at(row: Row, y: F64) -> List<Stripe> {
  var stripes = List<Stripe>()
  for piece in row.pieces {
    (start, end) = piece.shape.section(y) else continue
    stripes.push(Stripe { start: whole(start), end: whole(end), wood: piece.wood })
  }

  stripes.sorted_by(stripe => (stripe.start, stripe.end))
}

fn whole(x: F64) -> Int { x.round().to_int() else panic("a piece is within its panel") }

pub fn Sides.of(row: Row, ruler: Ruler) -> Sides {
  Sides {
    top: stripes_at(row, -reading_distance(row, -1.0, ruler)),
    bottom: stripes_at(row, reading_distance(row, 1.0, ruler)),
  }
}

fn mirrored(stripes: [Stripe]) -> List<Stripe> {
  stripes.reversed().map(stripe => Stripe { ..stripe, start: -stripe.end, end: -stripe.start })
}

pub fn Sides.lying(self, flip: Flip) -> Sides {
  var sides = copy self
  if flip.swaps_sides { swap(edit sides.top, edit sides.bottom) }
  if flip.swaps_ends {
    Sides { top: mirrored(sides.top), bottom: mirrored(sides.bottom) }
  } else {
    sides
  }
}

// Stripes are in whole steps. If one row's offset has a half step then every row's does, so
// rounding them all up doesn't move one against another.
pub fn Sides.slid(take self, offset: F64) -> Sides {
  to_right = whole(offset.ceil())
  for edit stripe in @top { stripe.slide(to_right) }
  for edit stripe in @bottom { stripe.slide(to_right) }
  self
}

// How much of a joint has the same wood on both sides. The joint is `length` long, around x = 0.
pub fn matched_length(above: Sides, below: Sides, length: Size) -> Int {
  claim 0 <= result <= length

  left = -(length / 2)

  // Rounding can make two stripes overlap, so nothing is counted again before `counted_to`.
  var matched = 0, counted_to = left, upper_at = 0, lower_at = 0
  while upper_at < above.bottom.size and lower_at < below.top.size {
    upper = above.bottom[upper_at]
    lower = below.top[lower_at]
    start = max(max(upper.start, lower.start), counted_to)
    end = min(min(upper.end, lower.end), left + length)
    if upper.wood == lower.wood and start < end {
      matched += end - start
      counted_to = end
    }

    if upper.end < lower.end { upper_at += 1 } else { lower_at += 1 }
  }

  matched
}

// The length that lines up at one joint, for each way that its two slices can lie.
pub type Joint { lengths: [Int; 16] }

pub fn Joint.measure(matched: fn(Flip, Flip) -> Int) -> Joint {
  var lengths = [0; 16]
  for above in Flip.all {
    for below in Flip.all { lengths[4 * Int(above) + Int(below)] = matched(above, below) }
  }

  Joint { lengths }
}

// Nothing lines up in it, however its slices lie.
pub fn Joint.blank() -> Joint { Joint { lengths: [0; 16] } }

pub spec fn Joint.is_blank(self) -> Bool { @lengths == [0; 16] }

pub fn Joint.matched(self, above: Flip, below: Flip) -> Int {
  @lengths[4 * Int(above) + Int(below)]
}

// Flips are judged in nanometers, since any line of a plan can change the size of its steps.
pub fn Joint.in_nanometers(self, ruler: Ruler) -> Joint {
  claim every at in 0..16 { result.lengths[at] == ruler.in_nanometers(@lengths[at]) }
  claim if @is_blank() { result.is_blank() }

  var scaled = copy self
  for edit length in scaled.lengths { length = ruler.in_nanometers(length) }
  scaled
}
