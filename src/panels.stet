// The wood itself, as polygons: gluing rows of it together, and trimming them to a rectangle.
import vectors { vec2 }
import ./lengths { Length }
import ./plan { Strip, WoodId }
import ./saw { Layout, Part, Stock, is_centered, keeps, slices_fit }
import ./shapes { Point, Polygon }

pub data Piece { wood: WoodId, shape: Polygon }

// A solid rectangle, centered on the origin. Its newest glue lines run along its length, which is
// x. Each piece goes right through it.
pub data Panel { length: Length, width: Length, thickness: Length, pieces: List<Piece> }

pub data PanelSize { length: Length, width: Length }

// A strip or a slice, centered on the origin and lying along x.
pub data Row { width: Length, pieces: List<Piece> }

// Rows glued edge to edge, from the top down. The stretch where all are solid is centered on the
// origin. Its thickness is from before any flattening.
pub data GlueUp {
  solid: Stock,
  spread: Size,  // of the slid rows, which reach this far past each end of `solid`, plus any teeth
  width: Length,
  thickness: Length,
  row_widths: List<Length>,
  pieces: List<Piece>,
}

// Areas, in square steps, unless they've been multiplied by a depth.
pub data Waste { sawdust: F64 = 0.0, scrap: F64 = 0.0 }

pub data Trimmed {
  panel: Panel,
  center: Point,         // where the panel was in the glue-up
  removed: List<Piece>,  // as they lay in the glue-up
  waste: Waste,
}

pub fn area(pieces: [Piece]) -> F64 { pieces.sum(piece => piece.shape.area()) }

pub fn moved(pieces: [Piece], to: fn(Point) -> Point) -> List<Piece> {
  pieces.map(piece => Piece { wood: piece.wood, shape: piece.shape.moved(to) })
}

pub fn Waste.plus(self, other: Waste) -> Waste {
  Waste { sawdust: @sawdust + other.sawdust, scrap: @scrap + other.scrap }
}

pub fn Waste.times(self, depth: F64) -> Waste {
  Waste { sawdust: @sawdust * depth, scrap: @scrap * depth }
}

pub fn strip_row(strip: Strip, length: Length) -> Row {
  piece = Piece { wood: strip.wood, shape: shapes.rectangle(length, strip.width) }
  Row { width: strip.width, pieces: [piece] }
}

pub fn glue(rows: [Row], solid: Stock, thickness: Length, spread: Size = 0) -> GlueUp {
  claim result.solid == solid and result.spread == spread
  claim result.row_widths == rows.map(row => row.width)
  claim result.width == rows.sum(row => Int(row.width)) and result.thickness == thickness

  width = rows.sum(row => Int(row.width))
  var pieces = List<Piece>(), top = -F64(width) / 2.0
  for row in rows {
    center = vec2(0.0, top + F64(row.width) / 2.0)
    pieces.append(moved(row.pieces, point => point + center))
    top += F64(row.width)
  }

  GlueUp { solid, spread, width, thickness, row_widths: rows.map(row => row.width), pieces }
}

// The wood in one band of a layout.
pub data Portion {
  part: Part,
  middle: F64,  // how far the band's middle is from the origin
  pieces: List<Piece>,
}

// Saws the pieces into a portion for each band. The layout runs in the direction of `feed`, and is
// centered on the origin.
pub fn divide(pieces: [Piece], feed: Point, layout: Layout) -> List<Portion> {
  claim result.map(portion => portion.part) == layout.bands.map(band => band.part)

  half = F64(layout.stock.length) / 2.0
  var portions = layout.bands.map(band => {
    Portion { part: band.part, middle: F64(band.start + band.end) / 2.0 - half, pieces: [] }
  })

  // The last band has no line after it, since it takes all that's left.
  lines = layout.bands[1..].map(band => F64(band.start) - half)
  for piece in pieces {
    (low, _) = piece.shape.extent(feed)
    var at = lines.partition_point(line => line <= low), rest: Polygon? = piece.shape
    while rest.take() is some(shape) {
      (before, after) = if at < lines.size { shape.split(feed, lines[at]) } else { (shape, none) }
      if before is some(part) {
        portions[at].pieces.push(Piece { wood: piece.wood, shape: part })
      }

      rest = after
      at += 1
    }
  }

  portions
}

pub fn waste_in(portions: [Portion]) -> Waste {
  var waste = Waste {}
  for portion in portions {
    match portion.part {
      :kept => {}
      :cut => waste.sawdust += area(portion.pieces)
      :scrap => waste.scrap += area(portion.pieces)
    }
  }

  waste
}

fn kept_portion(portions: [Portion]) -> read Portion {
  portions.first_where(portion => portion.part is :kept) else panic("a trim keeps one piece")
}

// Whether a piece of this size can be cut from the glue-up.
pub spec fn can_trim(solid: Stock, across: Int, kerf: Int, length: Int, width: Int) -> Bool {
  slices_fit(solid, kerf, length, 1) and width <= across
}

// Cuts the ends and then the sides, once the glue-up has been flattened to `thickness`. Returns
// none if the length or the width doesn't fit.
pub fn GlueUp.trim(
  self,
  kerf: Length,
  length: Length,
  width: Length,
  thickness: Length,
) -> Trimmed? {
  claim (result is not none) == can_trim(@solid, @width, kerf, length, width)
  claim if result is some(trimmed) {
    trimmed.panel.length == length
      and trimmed.panel.width == width
      and trimmed.panel.thickness == thickness
  }

  claim before divide(_, feed, layout) {
    layout.kerf == kerf
      and is_centered(layout)
      and if feed.y == 0.0 {
        layout.stock == Stock { ..@solid, length: @solid.length + 2 * @spread }
          and keeps(layout, 1, length)
      } else {
        layout.stock == Stock { length: @width, is_rough: false } and keeps(layout, 1, width)
      }
  }

  // The panel has to be solid, but the blade also goes through the rows that stick out.
  if length > @solid.largest_trim(kerf) { return none }
  ends = try Stock { ..@solid, length: @solid.length + 2 * @spread }.trim(kerf, length)
  sides = try Stock { length: @width, is_rough: false }.trim(kerf, width)
  by_ends = divide(@pieces, vec2(1.0, 0.0), ends)
  by_sides = divide(kept_portion(by_ends).pieces, vec2(0.0, 1.0), sides)
  center = vec2(kept_portion(by_ends).middle, kept_portion(by_sides).middle)
  pieces = moved(kept_portion(by_sides).pieces, point => point - center)
  lost = (by_ends + by_sides).filter(portion => portion.part is not :kept)
  removed = lost.flat_map(portion => copy portion.pieces)
  panel = Panel { length, width, thickness, pieces }
  Trimmed { panel, center, removed, waste: waste_in(lost) }
}
