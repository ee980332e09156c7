// Lengths as a woodworker writes them. They're kept in whole nanometers, which hold both
// millimeters and sixty-fourths of an inch exactly, so that adding them up never drifts.

// A kilometer, the most that a plan can name. Polygons are floats, which up to here are good to far
// less than a nanometer.
pub const longest = 1_000_000_000_000

// An angled slice can be as long as its panel's diagonal, but no round lengthens that diagonal.
pub type Length = Int where 1 <= it <= 2 * longest

pub table Unit | symbol: Str | nanometers: Int | places: Int {
  inch         | "in"        | 25_400_000      | 4
  millimeter   | "mm"        | 1_000_000       | 2
}

// Reads a number with no sign or exponent, such as 3, 1.25 or .5.
pub fn read_decimal(word: Str) -> F64? {
  if not word.bytes.all(byte => byte.is_digit() or byte == '.') { return none }
  word.to_float()
}

fn read_fraction(word: Str) -> F64? {
  (above, below) = word.cut('/')
  numerator = try above.parse_digits(10)
  denominator = try (try below).parse_digits(10)
  if denominator == 0 { return none }
  F64(numerator) / F64(denominator)
}

fn read_amount(words: [Str]) -> F64? {
  match words {
    [word] => read_decimal(word) else read_fraction(word)
    [whole, fraction] => F64(try whole.parse_digits(10)) + (try read_fraction(fraction))
    else => none
  }
}

// Reads 1.5, 3/2 or the two words 1 1/2, to the nearest nanometer.
pub fn Unit.read(self, words: [Str]) -> Length? {
  amount = try read_amount(words)
  (amount * F64(@nanometers)).round().to_int(1, longest)
}

fn inch_fraction(sixty_fourths: Int) -> Text {
  whole = sixty_fourths / 64
  rest = sixty_fourths % 64
  if rest == 0 { return "{whole}" }
  common = rest.gcd(64)
  fraction = "{rest / common}/{64 / common}"
  if whole == 0 { fraction } else { "{whole} {fraction}" }
}

// Uses a fraction where a ruler has one. A decimal is rounded down, so that a size never promises
// wood that isn't there.
pub fn Unit.number(self, nanometers: Int) -> Text {
  require nanometers >= 0

  sixty_fourth = Unit.inch.nanometers / 64
  if self is :inch and nanometers % sixty_fourth == 0 {
    return inch_fraction(nanometers / sixty_fourth)
  }

  whole = nanometers / @nanometers
  rest = nanometers % @nanometers * 10.pow(@places) / @nanometers
  if rest == 0 { "{whole}" } else { "{whole}.{rest.zero_pad(@places)}".without_trailing_zeros() }
}

pub fn Unit.show(self, nanometers: Int) -> Text { "{@number(nanometers)} {@symbol}" }

pub fn Unit.show_size(self, length: Int, width: Int) -> Text {
  "{@number(length)} x {@show(width)}"
}
