import ./helpers { slab, wood_grid, woods_at }
import ./plan { Direction }

fn striped(length: Int, widths: [Int]) -> Panel {
  Panel { length, width: widths.sum(), thickness: 1, pieces: slab(length, widths).pieces }
}

fn slice_grid(sawn: Sawn, at: Int, columns: Int, rows: Int) -> List<Text> {
  row = sawn.slices[at]
  panel = Panel { length: sawn.solid.length, width: row.width, thickness: 1, pieces: row.pieces }
  wood_grid(panel, columns, rows)
}

test "a crosscut slice has every stripe, and is turned a quarter clockwise" {
  sawn = slice(striped(100, [10, 20]), Cut { width: 20 }, 5, 3) else panic("they fit")
  expect slice_grid(sawn, each(0..3), 3, 1) == ["110"]
  expect sawn.centers == [vec2(-40.0, 0.0), vec2(-15.0, 0.0), vec2(10.0, 0.0)]
  expect sawn.solid == Stock { length: 30, is_rough: false }
  expect sawn.waste.sawdust.is_near(3.0 * 5.0 * 30.0, 1e-9)
  expect sawn.waste.scrap.is_near(25.0 * 30.0, 1e-9)
}

test "a slice on end swaps its width and its thickness, and keeps its stripes and its volume" {
  panel = Panel { ..striped(100, [10, 20]), thickness: each(1, 7, 1_000_000_000_000) }
  cut = Cut { width: each(1, 20), is_on_end: true }
  sawn = slice(panel, cut, 5, 3) else panic("they fit")
  expect (sawn.row_width, sawn.thickness) == (panel.thickness, cut.width)
  for at, row in sawn.slices {
    expect slice_grid(sawn, at, 3, 2) == ["110", "110"]
    volume = F64(30 * cut.width * panel.thickness)
    expect (panels.area(row.pieces) * F64(sawn.thickness)).is_near(volume, volume * 1e-12)
  }
}

test "a cut along the panel can eat a whole stripe" {
  cut = Cut { width: 20, direction: :along }
  sawn = slice(striped(100, [10, 10, 5, 20]), cut, 5, 2) else panic("they fit")
  expect slice_grid(sawn, 0, 1, 2) == ["0", "1"]
  expect sawn.slices[1].pieces.map(piece => piece.wood) == [3]
}

test "an angle loses a wedge at each end, and slants the stripes" {
  panel = striped(10_000, [1000, 1000])
  cut = Cut { width: 1000, angle: 45.0 }
  expect sawable(panel, cut) == Stock { length: 5656, is_rough: true }  // 8000 / sqrt(2)
  expect slice(panel, cut, 100, 6) is none

  sawn = slice(panel, cut, 100, 5) else panic("they fit")
  expect sawn.solid == Stock { length: 1828, is_rough: true }  // 2000 * sqrt(2) - 1000
  expect woods_at(sawn.slices[0].pieces, vec2(0.0, -400.0)) == [0]
  expect woods_at(sawn.slices[0].pieces, vec2(0.0, 400.0)) == [1]
}

test "a cut that's too steep to cross the panel gives no slices" {
  expect slice(striped(100, [100]), Cut { width: 1, angle: each(46.0, -89.999) }, 1, 1) is none
}

test "the blade takes its full width along every cut" (direction: Direction, degrees: i8) {
  panel = striped(100_000, [30_000, 50_000, 20_000])
  cut = Cut { width: 7000, direction, angle: F64(degrees) / 4.0 }
  sawn = slice(panel, cut, 500, 3) else panic("they fit")
  cut_length = 100_000.0 / cut.angle.to_radians().cos()
  cuts = if degrees == 0 { 3.0 } else { 4.0 }

  // The first cut starts at a corner of the panel, which may be snapped onto it.
  expect sawn.waste.sawdust.is_near(cuts * 500.0 * cut_length, shapes.slack * cut_length)
  expect sawn.slices.all(row => panels.area(row.pieces).is_near(7000.0 * cut_length, 0.01))
}
