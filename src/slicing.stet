// Saws a panel into slices, with parallel cuts at any angle.
import vectors { vec2 }
import ./lengths { Length }
import ./panels { Panel, Piece, Portion, Row, Waste }
import ./plan { Cut }
import ./saw { Stock, keeps, slices_fit }
import ./shapes { Point }

pub data Sawn {
  // From the left, or from the top for cuts along the panel. Each is turned to lie along x, with
  // the side that was sawn first at the top, unless it's standing on end.
  slices: List<Row>,
  row_width: Length,
  thickness: Length,
  solid: Stock,          // the stretch of a slice that has its whole width
  centers: List<Point>,  // where the slices were in the panel
  map: List<Portion>,    // the panel's outline, divided as its wood was
  waste: Waste,
}

// How a round's cuts lie on a panel.
type Setup {
  axis: Point,      // the panel's own direction in which the slices follow each other
  reach: Length,    // the panel's size along the axis
  breadth: Length,  // its size between the two edges that each cut joins
  sin: F64,
  cos: F64,
}

fn Setup.new(panel: Panel, cut: Cut) -> Setup {
  (axis, reach, breadth) = match cut.direction {
    :across => (vec2(1.0, 0.0), panel.length, panel.width)
    :along => (vec2(0.0, 1.0), panel.width, panel.length)
  }

  angle = cut.angle.to_radians()
  Setup { axis, reach, breadth, sin: angle.sin(), cos: angle.cos() }
}

// Square to the cuts: the axis, turned clockwise by the angle.
fn Setup.feed(self) -> Point { @axis.scale(@cos) + vec2(-@axis.y, @axis.x).scale(@sin) }

// An angle can leave less than nothing, which is no stock at all.
fn rough_stock(length: F64) -> Stock {
  whole = max(length, 0.0).floor().to_int() else panic("a cut is within the panel's diagonal")
  Stock { length: whole, is_rough: true }
}

// The part of the panel that can be sawn from edge to edge. An angle leaves a wedge at each end.
pub fn sawable(panel: Panel, cut: Cut) -> Stock {
  claim result.is_rough == (cut.angle != 0.0)
  claim if not result.is_rough {
    result.length == if cut.direction is :across { panel.length } else { panel.width }
  }

  setup = Setup(panel, cut)
  if cut.angle == 0.0 { return Stock { length: setup.reach, is_rough: false } }
  rough_stock(F64(setup.reach) * setup.cos - F64(setup.breadth) * setup.sin.abs())
}

// The stretch of a slice that has its whole width. An angle leaves a tooth at each end.
pub fn solid_stretch(panel: Panel, cut: Cut) -> Stock {
  claim result.is_rough == (cut.angle != 0.0)
  claim if not result.is_rough {
    result.length == if cut.direction is :across { panel.width } else { panel.length }
  }

  setup = Setup(panel, cut)
  if cut.angle == 0.0 { return Stock { length: setup.breadth, is_rough: false } }
  rough_stock((F64(setup.breadth) - F64(cut.width) * setup.sin.abs()) / setup.cos)
}

// Where a corner goes when its slice is stood on end. Each piece of such a slice runs from one sawn
// face to the other, so it fills the standing row from side to side.
fn stood(corner: Point, row_width: Length) -> Point {
  vec2(corner.x, (if corner.y < 0.0 { -0.5 } else { 0.5 }) * F64(row_width))
}

// Returns none if the slices don't fit.
pub fn slice(panel: Panel, cut: Cut, kerf: Length, count: Int) -> Sawn? {
  require count >= 1
  claim (result is not none) == slices_fit(sawable(panel, cut), kerf, cut.width, count)
  claim before panels.divide(_, _, layout) {
    layout.kerf == kerf and layout.stock == sawable(panel, cut) and keeps(layout, count, cut.width)
  }

  claim if result is some(sawn) {
    sawn.slices.size == count
      and sawn.solid == solid_stretch(panel, cut)
      and sawn.row_width == (if cut.is_on_end { panel.thickness } else { cut.width })
      and sawn.thickness == (if cut.is_on_end { cut.width } else { panel.thickness })
      and every row in sawn.slices { row.width == sawn.row_width }
  }

  // However a slice lies, it has the cross section that it was sawn with, and so the same volume.
  claim if result is some(sawn) {
    every row in sawn.slices { row.width * sawn.thickness == cut.width * panel.thickness }
  }

  layout = try sawable(panel, cut).slice(kerf, cut.width, count)
  setup = Setup(panel, cut)
  feed = setup.feed()
  lengthwise = vec2(feed.y, -feed.x)
  portions = panels.divide(panel.pieces, feed, layout)
  row_width = if cut.is_on_end { panel.thickness } else { cut.width }
  var slices = List<Row>(), centers = List<Point>()
  for at, portion in portions {
    invariant slices.size == layout.bands[..at].count(band => band.part is :kept)

    if portion.part is not :kept { continue }
    center = setup.axis.scale(portion.middle / setup.cos)
    pieces = panels.moved(portion.pieces, point => {
      flat = vec2((point - center).dot(lengthwise), (point - center).dot(feed))
      if cut.is_on_end { stood(flat, row_width) } else { flat }
    })

    slices.push(Row { width: row_width, pieces })
    centers.push(center)
  }

  outline = Piece { wood: 0, shape: shapes.rectangle(panel.length, panel.width) }
  Sawn {
    slices,
    row_width,
    thickness: if cut.is_on_end { cut.width } else { panel.thickness },
    solid: solid_stretch(panel, cut),
    centers,
    map: panels.divide([outline], feed, layout),
    waste: panels.waste_in(portions),
  }
}
