// Lengths as a woodworker writes them. They're kept as whole steps of the plan's ruler, so that
// adding them up never drifts.

// The most that a plan can name, in nanometers. Polygons are floats, which up to here are good to
// far less than a step.
const kilometer = 1_000_000_000_000

// There can be two steps to a nanometer. An angled slice can be as long as its panel's diagonal,
// but only standing slices on end can lengthen that diagonal, and to under one and a half
// kilometers.
pub type Length = Int where 1 <= it <= 4 * kilometer

// A tape measure has so many marks to the unit.
pub table Unit | symbol: Str | nanometers: Int | places: Int | marks: Denominator {
  inch         | "in"        | 25_400_000      | 4           | 16
  millimeter   | "mm"        | 1_000_000       | 2           | 1
}

// A unit that's divided into steps of a nanometer or a little less. Whether a slice ends flush
// turns on a single step, so each plan has a ruler that measures its own fractions exactly.
pub type Ruler { pub readonly unit: Unit, pub readonly steps: Int }
  claim @unit.nanometers <= @steps < 2 * @unit.nanometers

pub type Denominator = Int where it >= 1

// If no ruler has all of these fractions, it has the simplest ones.
pub fn Ruler.new(unit: Unit, denominators: [Denominator]) -> Ruler {
  var common = 1
  for denominator in denominators.sorted() {
    invariant 1 <= common <= unit.nanometers

    factor = denominator / denominator.gcd(common)
    if factor <= unit.nanometers / common { common *= factor }
  }

  Ruler { unit, steps: unit.nanometers.round_up(common) }
}

pub spec fn Ruler.is_over_a_kilometer(self, length: Int) -> Bool {
  length * @unit.nanometers > kilometer * @steps
}

// A kilometer.
pub fn Ruler.longest(self) -> Int {
  claim not @is_over_a_kilometer(result) and @is_over_a_kilometer(result + 1)

  kilometer.mul_div(@steps, @unit.nanometers, :floor) else panic("a step is about a nanometer")
}

// Rounded down.
pub fn Ruler.in_nanometers(self, length: Int) -> Int {
  claim 0 <= length * @unit.nanometers - result * @steps < @steps

  length.mul_div(@unit.nanometers, @steps, :floor) else panic("a step is at most a nanometer")
}

// A sixteenth of an inch or a millimeter. The ruler has to have been made with the unit's marks.
pub fn Ruler.mark(self) -> Length {
  require @steps % @unit.marks == 0
  claim result * @unit.marks == @steps

  @steps / @unit.marks
}

// Reads a number with no sign or exponent, such as 3, 1.25 or .5.
pub fn read_decimal(word: Str) -> F64? {
  if not word.bytes.all(byte => byte.is_digit() or byte == '.') { return none }
  word.to_float()
}

data Fraction { above: Int, below: Denominator }

fn Fraction.value(self) -> F64 { F64(@above) / F64(@below) }

fn read_fraction(word: Str) -> Fraction? {
  (above, some(below)) = word.cut('/') else return none
  Fraction {
    above: try above.parse_digits(10),
    below: try Denominator.of(try below.parse_digits(10)),
  }
}

// The part of a decimal that's after its point.
fn read_places(word: Str) -> Fraction? {
  (_, some(places)) = word.cut('.') else return none
  Fraction { above: try places.parse_digits(10), below: try 10.checked_pow(places.size) }
}

// In lowest terms, so it's 4 for both 6/8 and 1.75.
pub fn read_denominator(word: Str) -> Denominator? {
  fraction = try (read_fraction(word) else read_places(word))
  fraction.below / fraction.below.gcd(fraction.above)
}

fn read_amount(words: [Str]) -> F64? {
  match words {
    [word] => read_decimal(word) else read_fraction(word)?.value()
    [whole, fraction] => F64(try whole.parse_digits(10)) + (try read_fraction(fraction)).value()
    else => none
  }
}

// Reads 1.5, 3/2 or the two words 1 1/2, to the nearest step.
pub fn Ruler.read(self, words: [Str]) -> Length? {
  amount = try read_amount(words)
  (amount * F64(@steps)).round().to_int(1, @longest())
}

fn inch_fraction(sixty_fourths: Int) -> Text {
  whole = sixty_fourths / 64
  rest = sixty_fourths % 64
  if rest == 0 { return "{whole}" }
  common = rest.gcd(64)
  fraction = "{rest / common}/{64 / common}"
  if whole == 0 { fraction } else { "{whole} {fraction}" }
}

// A length as a count of equal parts of the unit.
fn Ruler.in_parts(self, length: i128, per_unit: Int, rounding: Round) -> Int {
  claim if rounding is :ceiling { 0 <= result * @steps - length * per_unit < @steps }

  Int((length * per_unit).div_round(@steps, rounding) else panic("a unit has some steps"))
}

// Uses a fraction for sixty-fourths of an inch. A decimal is rounded down unless the caller says
// otherwise, so that a size never promises wood that isn't there.
pub fn Ruler.number(self, length: i128, rounding: Round = :floor) -> Text {
  require length >= 0
  claim before Ruler.in_parts(_, measured, _, rounded) {
    measured == length and rounded == rounding
  }

  if @unit is :inch and 64 * length % @steps == 0 {
    return inch_fraction(@in_parts(length, 64, rounding))
  }

  places = @unit.places
  parts = @in_parts(length, 10.pow(places), rounding)
  whole = parts / 10.pow(places)
  rest = parts % 10.pow(places)
  if rest == 0 { "{whole}" } else { "{whole}.{rest.zero_pad(places)}".without_trailing_zeros() }
}

pub fn Ruler.show(self, length: i128) -> Text { "{@number(length)} {@unit.symbol}" }

pub fn Ruler.show_size(self, length: Int, width: Int) -> Text {
  "{@number(length)} x {@show(width)}"
}
