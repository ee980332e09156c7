// Saws a panel into slices, with parallel cuts at any angle.
import vectors { vec2 }
import ./lengths { Length }
import ./panels { Panel, Piece, Portion, Row, Waste }
import ./plan { Cut }
import ./saw { Stock }
import ./shapes { Point }

pub data Sawn {
  // From the left, or from the top for cuts along the panel. Each is turned to lie along x, with
  // the side that was sawn first at the top.
  slices: List<Row>,
  solid: Stock,          // the stretch of a slice that has its whole width
  centers: List<Point>,  // where the slices were in the panel
  map: List<Portion>,    // the panel's outline, divided as its wood was
  waste: Waste,
}

// How a round's cuts lie on a panel.
type Setup {
  axis: Point,   // the panel's own direction in which the slices follow each other
  reach: F64,    // the panel's size along the axis
  breadth: F64,  // its size between the two edges that each cut joins
  sin: F64,
  cos: F64,
}

fn Setup.new(panel: Panel, cut: Cut) -> Setup {
  (axis, reach, breadth) = match cut.direction {
    :across => (vec2(1.0, 0.0), panel.length, panel.width)
    :along => (vec2(0.0, 1.0), panel.width, panel.length)
  }

  angle = cut.angle.to_radians()
  Setup { axis, reach: F64(reach), breadth: F64(breadth), sin: angle.sin(), cos: angle.cos() }
}

// Square to the cuts: the axis, turned clockwise by the angle.
fn Setup.feed(self) -> Point { @axis.scale(@cos) + vec2(-@axis.y, @axis.x).scale(@sin) }

// An angle can leave less than nothing, which is no stock at all.
fn stock_of(length: F64, cut: Cut) -> Stock {
  whole = max(length, 0.0).floor().to_int() else panic("a cut is within the panel's diagonal")
  Stock { length: whole, is_rough: cut.angle != 0.0 }
}

// The part of the panel that can be sawn from edge to edge. An angle leaves a wedge at each end.
pub fn sawable(panel: Panel, cut: Cut) -> Stock {
  setup = Setup(panel, cut)
  stock_of(setup.reach * setup.cos - setup.breadth * setup.sin.abs(), cut)
}

// Returns none if the slices don't fit.
pub fn slice(panel: Panel, cut: Cut, kerf: Length, count: Int) -> Sawn? {
  require count >= 1

  layout = try sawable(panel, cut).slice(kerf, cut.width, count)
  setup = Setup(panel, cut)
  feed = setup.feed()
  lengthwise = vec2(feed.y, -feed.x)
  portions = panels.divide(panel.pieces, feed, layout)
  var slices = List<Row>(), centers = List<Point>()
  for portion in portions {
    if portion.part is not :kept { continue }
    center = setup.axis.scale(portion.middle / setup.cos)
    pieces = panels.moved(portion.pieces, point => {
      vec2((point - center).dot(lengthwise), (point - center).dot(feed))
    })

    slices.push(Row { width: cut.width, pieces })
    centers.push(center)
  }

  outline = Piece { wood: 0, shape: shapes.rectangle(panel.length, panel.width) }
  Sawn {
    slices,
    solid: stock_of((setup.breadth - F64(cut.width) * setup.sin.abs()) / setup.cos, cut),
    centers,
    map: panels.divide([outline], feed, layout),
    waste: panels.waste_in(portions),
  }
}
