// Draws polygons and words as SVG, in pixels.
import markup
import vectors { vec2 }
import ./panels { Piece }
import ./plan { Wood }
import ./shapes { Point, Polygon }

pub const page_width = 960.0
pub const paper = "#fbf9f4"
pub const ink = "#33291f"

// Where a figure's origin is on the page, and how many pixels there are to a step.
pub data View { origin: Point, scale: F64 }

pub fn View.pixel(self, point: Point) -> Point { @origin + point.scale(@scale) }

// The smallest upright rectangle around some wood.
pub data Bounds { low: Point, high: Point }

pub fn Bounds.around(pieces: [Piece]) -> Bounds {
  var low = vec2(F64.infinity(), F64.infinity()), high = low.scale(-1.0)
  for piece in pieces {
    for corner in piece.shape.corners {
      low = low.min(corner)
      high = high.max(corner)
    }
  }

  Bounds { low, high }
}

pub fn Bounds.size(self) -> Point { @high - @low }

pub fn Bounds.scale_to_fit(self, room: Point) -> F64 { min(room.x / @size().x, room.y / @size().y) }

pub fn Bounds.view(self, top_left: Point, scale: F64) -> View {
  View { origin: top_left - @low.scale(scale), scale }
}

pub fn number(pixels: F64) -> Text { pixels.to_fixed(2).without_trailing_zeros() }

// The `d` of a path around the shape.
pub fn View.trace(self, shape: Polygon) -> Text {
  corners = shape.corners.map(corner => {
    at = @pixel(corner)
    "{number(at.x)},{number(at.y)}"
  })

  "M{corners.join(" ")}Z"
}

// One path for each wood, so that no background shows between pieces of the same color.
pub fn View.wood(self, pieces: [Piece], woods: [Wood]) -> Html {
  var outlines: List<Text> = List.filled(woods.size, "")
  for piece in pieces { outlines[piece.wood].add(@trace(piece.shape)) }

  var paths = List<Html>()
  for id, outline in outlines {
    if outline.is_empty() { continue }
    color = "#{woods[id].color.hex(6)}"
    paths.push("<path fill='{color}' d='{outline}'><title>{woods[id].name}</title></path>\n")
  }

  "<g stroke='#2a1a0e' stroke-opacity='0.3' stroke-width='0.5' stroke-linejoin='round'>\n{paths}</g>\n"
}

pub fn View.fill(self, pieces: [Piece], color: Str, opacity: F64) -> Html {
  outline = pieces.map(piece => @trace(piece.shape)).join("")
  "<path fill='{color}' fill-opacity='{number(opacity)}' d='{outline}'/>\n"
}

pub fn badge(words: Str, at: Point, radius: F64) -> Html {
  x = number(at.x)
  y = number(at.y)
  circle: Html = "<circle cx='{x}' cy='{y}' r='{number(radius)}' fill='{paper}'/>"
  "{circle}{text(words, at, radius * 3.4 / F64(max(words.size, 2) + 1), :middle)}"
}

pub type Anchor = start | middle | end

// The words are centered on `at` from top to bottom.
pub fn text(words: Str, at: Point, size: F64, anchor: Anchor) -> Html {
  x = number(at.x)
  y = number(at.y + 0.35 * size)
  "<text x='{x}' y='{y}' font-size='{number(size)}' text-anchor='{anchor.name}' fill='{ink}'>{words}</text>\n"
}

// folders.stet knows the program's own pictures by their first three lines, and has its own copy.
pub fn page(title: Str, height: F64, body: [Html]) -> Text {
  wide = number(page_width)
  high = number(height.ceil())
  document: Html = """
    <svg xmlns="http://www.w3.org/2000/svg" width="{wide}" height="{high}" viewBox="0 0 {wide} {high}" font-family="sans-serif">
    <title>{title}</title>
    <rect width="100%" height="100%" fill="{paper}"/>
    {text(title, vec2(30.0, 36.0), 22.0, :start)}{body}</svg>

    """
  document.xml()
}
