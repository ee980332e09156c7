import ./helpers { sketch, slab }

test "strips are glued from the top down, and need no trimming" {
  trimmed = slab(100, [10, 20, 10]).trim(2, 100, 40) else panic("it fits")
  expect sketch(trimmed.panel, 2, 4) == ["00", "11", "11", "22"]
  expect trimmed.waste == Waste {}
}

test "a trim keeps the middle, and accounts for the rest" {
  trimmed = slab(100, [10, 20, 10]).trim(2, 50, 30) else panic("it fits")
  expect sketch(trimmed.panel, 1, 6) == ["0", "1", "1", "1", "1", "2"]
  expect area(trimmed.panel.pieces) == 1500.0
  expect trimmed.waste
    == Waste { sawdust: 2.0 * 2.0 * (40.0 + 50.0), scrap: 46.0 * 40.0 + 6.0 * 50.0 }
}

test "a trim with room for only one cut keeps the start" {
  trimmed = slab(100, [10, 10]).trim(6, 100, 12) else panic("it fits")
  expect trimmed.center == vec2(0.0, -4.0)
  expect sketch(trimmed.panel, 1, 6) == ["0", "0", "0", "0", "0", "1"]
}

test "a trim that's too large, or takes less than a blade width, is refused" {
  expect slab(100, [10]).trim(2, each(99, 101), 10) is none
  expect slab(100, [10]).trim(2, 100, each(9, 11)) is none
}

test "a trim with room for only one cut along the length keeps the left end, centered in its panel" {
  trimmed = slab(100, [10]).trim(6, 92, 10) else panic("it fits")
  expect trimmed.center == vec2(-4.0, 0.0)
  expect trimmed.panel.pieces == [Piece { wood: 0, shape: shapes.rectangle(92, 10) }]
}

test "the wood fills its panel after any trim, from the middle or else from the top left" {
  // With a blade that's 2 wide, these leave room for no cut, for one and for two.
  spare_length = each(0, 2, 3, 4, 5, 9)
  spare_width = each(0, 2, 3, 4, 5, 9)
  length = 100 - spare_length
  width = 40 - spare_width
  trimmed = slab(100, [40]).trim(2, length, width) else panic("it fits")
  [piece] = trimmed.panel.pieces else panic("one strip is one piece")
  expect piece.shape.extent(vec2(1.0, 0.0)) == (-F64(length) / 2.0, F64(length) / 2.0)
  expect piece.shape.extent(vec2(0.0, 1.0)) == (-F64(width) / 2.0, F64(width) / 2.0)

  left = if spare_length < 4 { 0 } else { spare_length / 2 }
  top = if spare_width < 4 { 0 } else { spare_width / 2 }
  expect trimmed.center == vec2(F64(2 * left - spare_length), F64(2 * top - spare_width)).scale(0.5)
}
