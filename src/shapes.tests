test "a diagonal splits a square into two triangles" {
  (some(before), some(after)) = rectangle(2, 2).split(vec2(1.0, 1.0), 0.0) else panic("no split")
  expect before.corners == [vec2(-1.0, -1.0), vec2(1.0, -1.0), vec2(-1.0, 1.0)]
  expect (after.corners.size, after.area()) == (3, 2.0)
}

test "a line along an edge leaves the polygon whole" {
  square = rectangle(2, 2)
  expect square.split(vec2(1.0, 0.0), each(0.999, 1.0, 5.0)) == (square, none)
  expect square.split(vec2(1.0, 0.0), -1.0) == (none, square)
}

test "a split keeps the area, and each part keeps to its side" (degrees: u8, offset: i8) {
  angle = F64(degrees).to_radians()
  direction = vec2(angle.cos(), angle.sin())
  distance = F64(offset) * 1000.0
  (before, after) = rectangle(200_000, 100_000).split(direction, distance)
  expect ((before?.area() else 0.0) + (after?.area() else 0.0) - 2e10).abs() < 0.01
  if before is some(part) { expect part.extent(direction).1 <= distance + slack }
  if after is some(part) { expect part.extent(direction).0 >= distance - slack }
}

test "a section is as wide as the polygon is at that height" {
  triangle = Polygon { corners: [vec2(0.0, 0.0), vec2(4.0, 4.0), vec2(-2.0, 4.0)] }
  expect triangle.section(2.0) == (-1.0, 2.0)
  expect triangle.section(each(-1.0, 5.0)) is none
}
