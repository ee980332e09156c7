// A plain model of the shop, in millimeters, which has no polygons and shares no code with the
// program. It finds the wood at a point of the board by tracing that point back to its strip.
import random { Rng }

const kerf = 3.0

// A point this near a joint could be on either side of it.
const doubt = 0.001

pub data Sketch { length: Int, strip_widths: List<Int>, rounds: List<SketchRound> }

pub data SketchRound {
  width: Int,
  is_along: Bool,
  degrees: Int,
  order: List<Int>,  // Empty for all the slices that fit.
  pins: List<(Int, Text)>,
}

pub const strip_woods: List<Text> = ["ash", "beech", "cherry", "oak", "wenge"]
const pin_words: List<Text> = ["as-cut", "flipped", "turned", "tumbled"]

fn random_round(edit rng: Rng) -> SketchRound {
  var order = List.filled_by(rng.below(2) * (1 + rng.below(9)), at => at + 1)
  rng.shuffle(edit order)
  if order.size > 2 { order.truncate(order.size - rng.below(3)) }
  SketchRound {
    width: 5 + rng.below(30),
    is_along: rng.below(3) == 0,
    degrees: rng.below(2) * (rng.below(101) - 50),
    order,
    pins: List.filled_by(rng.below(4), at => (at + 1, copy pin_words[rng.below(4)])),
  }
}

pub fn Sketch.random(edit rng: Rng) -> Sketch {
  Sketch {
    length: 200 + rng.below(600),
    strip_widths: List.filled_by(1 + rng.below(strip_woods.size), _ => 2 + rng.below(120)),
    rounds: List.filled_by(rng.below(4), _ => random_round(edit rng)),
  }
}

pub fn Sketch.plan_text(self) -> Text {
  var text = "units mm\nkerf {kerf}\nlength {@length}\n"
  for at, width in @strip_widths { text.add("strip {strip_woods[at]} {width}\n") }
  for round in @rounds {
    text.add("cut {round.width} {if round.is_along { "along" } else { "across" }}")
    text.add(" at {round.degrees}\n")
    if round.order.size > 0 { text.add("order {round.order.map(n => "{n}").join(" ")}\n") }
    for (slice, word) in round.pins { text.add("pin {slice} {word}\n") }
  }

  text
}

// A stage's panel, and the slices that are in it from the top down.
pub data Made { length: F64, width: F64, slices: List<Int>, sawn: Int }

// A panel as it's laid at the saw, with the cuts following each other from left to right.
fn at_the_saw(panel: Made, round: SketchRound) -> (F64, F64) {
  if round.is_along { (panel.width, panel.length) } else { (panel.length, panel.width) }
}

// Where each slice starts along the top edge of the panel at the saw. It saws until the wood ends.
fn slice_starts(panel: Made, round: SketchRound) -> List<F64> {
  (reach, breadth) = at_the_saw(panel, round)
  angle = F64(round.degrees).to_radians()
  lean = breadth * angle.tan()  // how far a cut's top is to the right of its bottom
  blade = kerf / angle.cos()
  slice = F64(round.width) / angle.cos()
  limit = reach + min(lean, 0.0)
  var starts = List<F64>(), x = if round.degrees == 0 { 0.0 } else { max(lean, 0.0) + blade }
  while x + slice + blade <= limit or (round.degrees == 0 and x + slice == limit) {
    starts.push(x)
    x += slice + blade
  }

  starts
}

// The stages that get finished before the wood runs out.
pub fn Sketch.stages(self) -> List<Made> {
  var made: List<Made> = [
    Made { length: F64(@length), width: F64(@strip_widths.sum()), slices: [], sawn: 0 },
  ]

  for round in @rounds {
    panel = made[made.size - 1]
    sawn = slice_starts(panel, round).size
    slices = if round.order.size > 0 {
      copy round.order
    } else {
      List.filled_by(sawn, at => at + 1)
    }

    if sawn == 0 or slices.any(slice => slice > sawn) or round.pins.size > sawn { break }

    angle = F64(round.degrees).to_radians()
    teeth =
      F64(round.width) * angle.tan().abs() + (if round.degrees == 0 { 0.0 } else { 2.0 * kerf })
    length = at_the_saw(panel, round).1 / angle.cos() - teeth
    if length <= 0.0 { break }
    made.push(Made { length, width: F64(slices.size * round.width), slices, sawn })
  }

  made
}

// The strip that's at a point of the last stage, measured from its top left corner, or none if
// that's in doubt. `lying` has the word for how each row of each round lies.
pub fn Sketch.strip_at(self, lying: [List<Text>], point: (F64, F64)) -> Int? {
  made = @stages()
  var x = point.0, y = point.1
  for stage in reverse 1..made.size {
    round = @rounds[stage - 1]
    width = F64(round.width)
    row = try (y / width).floor().to_int()

    // From the middle of the slice, to the right and down.
    var right = x - made[stage].length / 2.0, down = y - (F64(row) + 0.5) * width
    if down.abs() > width / 2.0 - doubt { return none }
    if lying[stage - 1][row] is "turned" | "tumbled" { right = -right }
    if lying[stage - 1][row] is "turned" | "flipped" { down = -down }

    // At the saw, the slice's right end was at the top.
    panel = made[stage - 1]
    angle = F64(round.degrees).to_radians()
    breadth = at_the_saw(panel, round).1
    start = slice_starts(panel, round)[made[stage].slices[row] - 1]
    middle = start + width / 2.0 / angle.cos() - breadth / 2.0 * angle.tan()
    x = middle + right * angle.sin() + down * angle.cos()
    y = breadth / 2.0 - right * angle.cos() + down * angle.sin()
    if round.is_along {
      swap(edit x, edit y)
      x = panel.length - x
    }
  }

  for strip, width in @strip_widths {
    if y.abs() < doubt or (y - F64(width)).abs() < doubt { return none }
    if y < F64(width) { return strip }
    y -= F64(width)
  }

  panic("the point is off the slab")
}
