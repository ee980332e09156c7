// The planks that the strips are ripped from, one for each wood.
import big { Integer }
import ./lengths { Length, Ruler, Unit }
import ./plan { Strip, WoodId }

// A plan can have any number of strips, so with the blades between them, the width may not fit in
// an Int.
pub data Plank { wood: WoodId, strips: Size, length: Length, width: i128, thickness: Length }

// Whether ripping the plank gives just its wood's strips, with a full blade between each two and
// nothing left over.
spec fn rips_into(plank: Plank, strips: [Strip], kerf: Int) -> Bool {
  own = strips.filter(strip => strip.wood == plank.wood)
  plank.strips == own.size
    and own.size > 0
    and plank.width == own.sum(strip => Int(strip.width)) + (own.size - 1) * kerf
}

// In the order of each wood's first strip.
pub fn planks(strips: [Strip], length: Length, thickness: Length, kerf: Length) -> List<Plank> {
  claim every strip in strips { result.any(plank => plank.wood == strip.wood) }
  claim every plank in result {
    rips_into(plank, strips, kerf) and plank.length == length and plank.thickness == thickness
  }

  strips.group_by(strip => strip.wood).map((wood, own) => {
    width = i128(own.sum(strip => Int(strip.width))) + i128(own.size - 1) * kerf
    Plank { wood, strips: own.size, length, width, thickness }
  })
}

pub fn Plank.show_size(self, ruler: Ruler) -> Text {
  // A size that was rounded down would leave the woodworker short.
  claim before Ruler.number(_, _, rounding) { rounding is :ceiling }

  length = ruler.number(@length, :ceiling)
  width = ruler.number(@width, :ceiling)
  thickness = ruler.number(@thickness, :ceiling)
  "{length} x {width} x {thickness} {ruler.unit.symbol}"
}

// What lumber is sold by, and how many cubic inches or millimeters that is.
table measure(unit: Unit) -> (Str, Int) {
  :inch       => ("board feet", 144)
  :millimeter => ("liters", 1_000_000)
}

// In board feet or liters, rounded up to a hundredth.
pub fn Plank.show_volume(self, ruler: Ruler) -> Text {
  (name, cubes) = measure(ruler.unit)
  cubic_steps = Integer.from_i128(@width).mul_int(@length).mul_int(@thickness)
  per_measure = Integer.from_int(ruler.steps).pow(3).mul_int(cubes)
  hundredths =
    cubic_steps.mul_int(100).div_rounded(per_measure, :ceiling) else panic("a unit has some steps")

  digits = hundredths.decimal().pad_start(3, '0')
  "{digits[..digits.size - 2]}.{digits[digits.size - 2..]} {name}"
}
