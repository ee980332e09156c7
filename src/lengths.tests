const inches = Ruler(:inch, [])
const millimeters = Ruler(:millimeter, [])

fn read(ruler: Ruler, text: Str) -> Length? { ruler.read(text.words().list()) }

test "decimals, fractions and mixed numbers are read exactly" {
  expect read(inches, each("1.5", "3/2", "1 1/2")) == 38_100_000
  expect read(inches, "1/64") == 396_875
  expect read(millimeters, each("0.1", ".1")) == 100_000
  expect read(millimeters, "1000000") == kilometer
}

test "what isn't a length is refused" {
  text = each("", ".", "0", "-1", "1e3", "nan", "1/0", "1/", "1 2", "1.5 1/2", "1.2.3", "1000001")
  expect read(millimeters, text) is none
  expect read(inches, "9".repeat(400)) is none
}

test "lengths are shown as a ruler has them, and otherwise rounded down" {
  expect inches.show(38_100_000) == "1 1/2 in"
  expect inches.show(3_175_000) == "1/8 in"
  expect inches.show(2_540_000) == "0.1 in"
  expect inches.show(25_399_999) == "0.9999 in"
  expect millimeters.show_size(300_000_000, 3_059_000) == "300 x 3.05 mm"
}

test "a length can be rounded up instead, even to the next whole number" {
  expect inches.number(38_100_000, :ceiling) == "1 1/2"
  expect inches.number(2_540_000, :ceiling) == "0.1"
  expect inches.number(2_540_001, :ceiling) == "0.1001"
  expect inches.number(25_399_999, :ceiling) == "1"
  expect millimeters.number(1, :ceiling) == "0.01"
}

type Nameable = Length where it <= kilometer

test "a shown length reads back as no more than it was" (unit: Unit, length: Nameable) {
  ruler = Ruler(unit, [])
  shown = read(ruler, ruler.number(length)) else 0
  expect length - 10_000 < shown <= length
}

test "a denominator is in lowest terms, for a fraction or a decimal" {
  expect read_denominator(each("6/8", "5/4", "1.75", ".250")) == 4
  expect read_denominator("0.0078125") == 128
  expect read_denominator(each("3", "1/0", "maple", "0." + "3".repeat(30))) is none
}

test "a ruler is in nanometers if they will do" {
  expect Ruler(:inch, [64, 8, 100_000]).steps == 25_400_000
  expect Ruler(:millimeter, [2, 1_000_000]).steps == 1_000_000
}

test "a ruler that can't have every fraction has the simplest" {
  ruler = Ruler(:millimeter, [Int.max_value(), 1_000_000, 13, 3, 1000])
  expect ruler.steps % (3 * 13 * 1000) == 0
}

type Small = Int where 1 <= it <= 100

test "a ruler has any three small fractions exactly, up to a kilometer" (
  unit: Unit,
  below: [Small; 3],
  above: Small,
) {
  ruler = Ruler(unit, [below[0], below[1], below[2]])
  whole = each(0, kilometer / unit.nanometers - 100)
  for parts in below {
    length = read(ruler, "{whole} {above}/{parts}") else panic("it's a length")
    expect length * parts == (whole * parts + above) * ruler.steps
  }

  expect read(ruler, "{kilometer / unit.nanometers + 1}") is none
}
