import ./lengths { Unit }

const inches = Ruler(:inch, [])
const millimeters = Ruler(:millimeter, [])
const kilometer = 1_000_000_000_000

test "each wood has a plank, in the order of its first strip" {
  strips = [(2, 10), (0, 7), (2, 5), (2, 1)].map(((wood, width)) => Strip { wood, width })
  expect planks(strips, 100, 9, 3) == [
    Plank { wood: 2, strips: 3, length: 100, width: 22, thickness: 9 },
    Plank { wood: 0, strips: 1, length: 100, width: 7, thickness: 9 },
  ]
}

test "a volume is rounded up, unless it's exact" {
  foot = 12 * inches.steps
  plank = Plank { wood: 0, strips: 1, length: foot, width: foot, thickness: inches.steps }
  expect plank.show_volume(inches) == "1.00 board feet"
  expect Plank { ..plank, width: foot + 1 }.show_volume(inches) == "1.01 board feet"
  expect Plank { ..plank, width: 1 }.show_volume(millimeters) == "0.01 liters"
}

test "a plank is exact even with ten million blades of a kilometer in it" {
  width = i128(kilometer) * 10_000_000 + 1
  plank = Plank { wood: 0, strips: 10_000_001, length: kilometer, width, thickness: kilometer }
  expect plank.show_size(millimeters) == "1000000 x 10000000000000.01 x 1000000 mm"
  expect plank.show_volume(millimeters) == "10000000000000000001.00 liters"
}

type Nameable = Length where it <= kilometer / 4

test "each plank, as printed, is large enough to rip its strips from" (
  unit: Unit,
  sizes: [Nameable; 5],
) {
  ruler = Ruler(unit, [])
  (length, thickness, kerf) = (sizes[0], sizes[1], sizes[2])
  strips = sizes[3..].map(width => Strip { wood: 0, width })
  shown = planks(strips, length, thickness, kerf)[0].show_size(ruler).trim_suffix(unit.symbol)
  bought = shown.split('x').map(size => ruler.read(size.words().list()) else panic("it's a size"))
  for at, needed in [Int(length), sizes[3] + kerf + sizes[4], Int(thickness)] {
    expect needed <= bought[at] < needed + 10_000
  }
}
