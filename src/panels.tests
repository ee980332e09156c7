import ./helpers { slab, wood_grid }

test "strips are glued from the top down, and need no trimming" {
  trimmed = slab(100, [10, 20, 10]).trim(2, 100, 40, 1) else panic("it fits")
  expect wood_grid(trimmed.panel, 2, 4) == ["00", "11", "11", "22"]
  expect trimmed.waste == Waste {}
}

test "a trim keeps the middle, and accounts for the rest" {
  trimmed = slab(100, [10, 20, 10]).trim(2, 50, 30, 1) else panic("it fits")
  expect wood_grid(trimmed.panel, 1, 6) == ["0", "1", "1", "1", "1", "2"]
  expect area(trimmed.panel.pieces) == 1500.0
  expect trimmed.waste
    == Waste { sawdust: 2.0 * 2.0 * (40.0 + 50.0), scrap: 46.0 * 40.0 + 6.0 * 50.0 }
}

test "a trim whose cuts hang past the sides keeps the middle, and only wood is sawdust" {
  trimmed = slab(100, [10, 10]).trim(6, 100, 12, 1) else panic("it fits")
  expect trimmed.center == vec2(0.0, 0.0) and trimmed.waste == Waste { sawdust: 8.0 * 100.0 }
  expect wood_grid(trimmed.panel, 1, 6) == ["0", "0", "0", "1", "1", "1"]
}

test "a trim that's too large is refused" {
  expect slab(100, [10]).trim(2, 101, 10, 1) is none
  expect slab(100, [10]).trim(2, 100, 11, 1) is none
}

test "a trim whose cuts hang past the ends keeps the middle" {
  trimmed = slab(100, [10]).trim(6, 92, 10, 1) else panic("it fits")
  expect trimmed.center == vec2(0.0, 0.0) and trimmed.waste == Waste { sawdust: 8.0 * 10.0 }
  expect trimmed.panel.pieces == [Piece { wood: 0, shape: shapes.rectangle(92, 10) }]
}

test "the wood fills its panel after any trim, and is from the middle to the nearest step" {
  // With a blade that's 2 wide, these need no cut, cuts that hang over and cuts that don't.
  spare_length = each(0, 1, 2, 3, 4, 5, 9)
  spare_width = each(0, 1, 2, 3, 4, 5, 9)
  length = 100 - spare_length
  width = 40 - spare_width
  trimmed = slab(100, [40]).trim(2, length, width, 1) else panic("it fits")
  [piece] = trimmed.panel.pieces else panic("one strip is one piece")
  expect piece.shape.extent(vec2(1.0, 0.0)) == (-F64(length) / 2.0, F64(length) / 2.0)
  expect piece.shape.extent(vec2(0.0, 1.0)) == (-F64(width) / 2.0, F64(width) / 2.0)

  left = spare_length / 2
  top = spare_width / 2
  expect trimmed.center == vec2(F64(2 * left - spare_length), F64(2 * top - spare_width)).scale(0.5)
}

// Two rows of 100 by 10, of which the lower lies farther right by `spread`.
fn stepped(spread: Size) -> GlueUp {
  rows = List.filled_by(2, wood => {
    shift = vec2((F64(wood) - 0.5) * F64(spread), 0.0)
    row = strip_row(Strip { wood, width: 10 }, 100)
    Row { ..row, pieces: moved(row.pieces, point => point + shift) }
  })

  glue(rows, Stock { length: 100 - spread, is_rough: false }, 1, spread)
}

test "stepped ends can be trimmed to just where the rows overlap, and only wood is sawdust" {
  // The blade is 4 wide. Each row loses `spare` at one end, and the spread too at the other.
  (spread, spare) = (each(1, 3, 4, 5, 30), each(0, 1, 4, 5))
  length = 100 - spread - 2 * spare
  trimmed = stepped(spread).trim(4, length, 20, 1) else panic("it fits")
  expect trimmed.center == vec2(0.0, 0.0) and trimmed.panel.pieces.size == 2
  for piece in trimmed.panel.pieces {
    expect piece.shape.extent(vec2(1.0, 0.0)) == (-F64(length) / 2.0, F64(length) / 2.0)
  }

  sawdust = F64(20 * (min(spare, 4) + min(spare + spread, 4)))
  expect trimmed.waste == Waste { sawdust, scrap: F64(20 * (100 - length)) - sawdust }
}

test "a trim that's longer than the rows overlap is refused" {
  expect stepped(30).trim(4, each(71, 100, 130), 20, 1) is none
}
