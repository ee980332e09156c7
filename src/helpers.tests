import vectors { vec2 }
import ./panels { GlueUp, Panel, Piece }
import ./plan { Strip, WoodId }
import ./saw { Stock }
import ./shapes { Point, Polygon }

// Strips of woods 0, 1, 2 and so on, which are one step thick.
pub fn slab(length: Int, widths: [Int]) -> GlueUp {
  rows = List.filled_by(widths.size, wood => {
    panels.strip_row(Strip { wood, width: widths[wood] }, length)
  })

  panels.glue(rows, Stock { length, is_rough: false }, 1)
}

fn covers(shape: Polygon, point: Point) -> Bool {
  turns = List.filled_by(shape.corners.size, at => {
    from = shape.corners[at]
    (shape.corners[(at + 1) % shape.corners.size] - from).cross(point - from)
  })

  turns.all(turn => turn >= 0.0) or turns.all(turn => turn <= 0.0)
}

// The wood of each piece that covers a point.
pub fn woods_at(pieces: [Piece], point: Point) -> List<WoodId> {
  pieces.filter(piece => covers(piece.shape, point)).map(piece => piece.wood)
}

// Lines of digits that show the wood in the middle of each cell of a grid.
pub fn wood_grid(panel: Panel, columns: Int, rows: Int) -> List<Text> {
  List.filled_by(rows, row => {
    List
      .filled_by(columns, column => {
        x = ((F64(column) + 0.5) / F64(columns) - 0.5) * F64(panel.length)
        y = ((F64(row) + 0.5) / F64(rows) - 0.5) * F64(panel.width)
        woods_at(panel.pieces, vec2(x, y)).map(wood => "{wood}").join("")
      })
      .join("")
  })
}
