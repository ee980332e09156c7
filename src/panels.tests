import ./helpers { sketch, slab }

test "strips are glued from the top down, and need no trimming" {
  trimmed = slab(100, [10, 20, 10]).trim(2, 100, 40) else panic("it fits")
  expect sketch(trimmed.panel, 2, 4) == ["00", "11", "11", "22"]
  expect trimmed.waste == Waste {}
}

test "a trim keeps the middle, and accounts for the rest" {
  trimmed = slab(100, [10, 20, 10]).trim(2, 50, 30) else panic("it fits")
  expect sketch(trimmed.panel, 1, 6) == ["0", "1", "1", "1", "1", "2"]
  expect area(trimmed.panel.pieces) == 1500.0
  expect trimmed.waste
    == Waste { sawdust: 2.0 * 2.0 * (40.0 + 50.0), scrap: 46.0 * 40.0 + 6.0 * 50.0 }
}

test "a trim with room for only one cut keeps the start" {
  trimmed = slab(100, [10, 10]).trim(6, 100, 12) else panic("it fits")
  expect trimmed.center == vec2(0.0, -4.0)
  expect sketch(trimmed.panel, 1, 6) == ["0", "0", "0", "0", "0", "1"]
}

test "a trim that's too large, or takes less than a blade width, is refused" {
  expect slab(100, [10]).trim(2, each(99, 101), 10) is none
  expect slab(100, [10]).trim(2, 100, each(9, 11)) is none
}
