// Convex polygons, in steps of the plan's ruler, with x to the right and y down.
import vectors { Vec2, vec2 }

pub type Point = Vec2<F64>

// A corner this near a line counts as on it, so that rounding doesn't shave off slivers.
pub const slack = 0.01

// The corners may go around either way.
pub data Polygon { corners: List<Point> } where corners.size >= 3

// It's centered on the origin.
pub fn rectangle(length: Int, width: Int) -> Polygon {
  x = F64(length) / 2.0
  y = F64(width) / 2.0
  Polygon { corners: [vec2(-x, -y), vec2(x, -y), vec2(x, y), vec2(-x, y)] }
}

fn Polygon.corner_after(self, at: Int) -> Point { @corners[(at + 1) % @corners.size] }

pub fn Polygon.area(self) -> F64 {
  first = @corners[0]
  var doubled = 0.0
  for at, corner in @corners { doubled += (corner - first).cross(@corner_after(at) - first) }
  doubled.abs() / 2.0
}

pub fn Polygon.moved(self, to: fn(Point) -> Point) -> Polygon {
  Polygon { corners: @corners.map(to) }
}

// The least and the most that it reaches in a direction.
pub fn Polygon.extent(self, direction: Point) -> (F64, F64) {
  var low = F64.infinity(), high = -F64.infinity()
  for corner in @corners {
    low = min(low, corner.dot(direction))
    high = max(high, corner.dot(direction))
  }

  (low, high)
}

// The parts before and after the line that's `distance` from the origin in a direction.
pub fn Polygon.split(take self, direction: Point, distance: F64) -> (Polygon?, Polygon?) {
  (low, high) = @extent(direction)
  if high - distance <= slack { return (self, none) }
  if low - distance >= -slack { return (none, self) }

  var before = List<Point>(), after = List<Point>()
  for at, corner in @corners {
    next = @corner_after(at)
    here = corner.dot(direction) - distance
    there = next.dot(direction) - distance
    if here <= slack { before.push(corner) }
    if here >= -slack { after.push(corner) }
    if min(here, there) < -slack and max(here, there) > slack {
      crossing = corner.mix(next, here / (here - there))
      before.push(crossing)
      after.push(crossing)
    }
  }

  (Polygon { corners: before }, Polygon { corners: after })
}

// The x at which a level line enters the polygon, and the x at which it leaves.
pub fn Polygon.section(self, y: F64) -> (F64, F64)? {
  var left = F64.infinity(), right = -F64.infinity()
  for at, corner in @corners {
    next = @corner_after(at)
    if (corner.y <= y) == (next.y <= y) { continue }
    x = corner.x + (next.x - corner.x) * ((y - corner.y) / (next.y - corner.y))
    left = min(left, x)
    right = max(right, x)
  }

  if left <= right { (left, right) } else { none }
}
