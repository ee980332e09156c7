fn read(unit: Unit, text: Str) -> Length? { unit.read(text.words().list()) }

test "decimals, fractions and mixed numbers are read exactly" {
  expect read(:inch, each("1.5", "3/2", "1 1/2")) == 38_100_000
  expect read(:inch, "1/64") == 396_875
  expect read(:millimeter, each("0.1", ".1")) == 100_000
  expect read(:millimeter, "1000000") == longest
}

test "what isn't a length is refused" {
  text = each("", ".", "0", "-1", "1e3", "nan", "1/0", "1/", "1 2", "1.5 1/2", "1.2.3", "1000001")
  expect read(:millimeter, text) is none
  expect read(:inch, "9".repeat(400)) is none
}

test "lengths are shown as a ruler has them, and otherwise rounded down" {
  expect Unit.inch.show(38_100_000) == "1 1/2 in"
  expect Unit.inch.show(3_175_000) == "1/8 in"
  expect Unit.inch.show(2_540_000) == "0.1 in"
  expect Unit.inch.show(25_399_999) == "0.9999 in"
  expect Unit.millimeter.show_size(300_000_000, 3_059_000) == "300 x 3.05 mm"
}

type Nameable = Length where it <= longest

test "a shown length reads back as no more than it was" (unit: Unit, length: Nameable) {
  shown = read(unit, unit.number(length)) else 0
  expect length - 10_000 < shown <= length
}
