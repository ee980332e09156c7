// Reads the saved pictures back, and compares what they show with the model and the cut list.
import ./cut_lists { lying, sections }
import ./model { Job, Spot }

const blade = "#1f7ac2"
const faded = "#d5d8db at 0.7"

table color(wood: Str) -> Str {
  "ash"    => "#d9c49a"
  "beech"  => "#dfb98b"
  "cherry" => "#b5683c"
  "oak"    => "#c6a06a"
  "wenge"  => "#2c211c"
  else     => "unknown"
}

// In pixels. The pictures are rounded to a hundredth.
const blur = 0.05

data Shape { paint: Text, corners: List<Spot> }
data Label { words: Text, middle: Spot, size: F64, anchor: Text }
data Circle { middle: Spot, radius: F64, labels_under: Int }

// Everything is in the order that it's painted.
data Drawing {
  size: Spot,
  shapes: List<Shape> = [],
  figures: List<List<Spot>> = [],  // the corners of each figure's wood
  outlines: List<List<Spot>> = [],
  circles: List<Circle> = [],
  labels: List<Label> = [],
}

fn attribute(tag: Str, name: Str) -> Str? {
  value = try tag.cut_text(" {name}=").1
  value[1..].cut(value[0]).0
}

fn number(text: Str?) -> F64 { text?.to_float() else panic("a number is missing") }

fn polygons(tag: Str) -> List<List<Spot>> {
  outline = attribute(tag, "d") else panic("a path has an outline")
  outline.split('Z').filter(part => part != "").map(part => {
    part.trim_prefix("M").words().map(corner => {
      (x, y) = corner.cut(',')
      Spot { x: number(x), y: number(y) }
    })
  })
}

fn Drawing.read_path(edit self, tag: Str, is_wood: Bool) {
  fill = attribute(tag, "fill") else return  // The board's shadow has none.
  opacity = attribute(tag, "fill-opacity") else "1"
  paint: Text = if opacity == "1" { fill } else { "{fill} at {opacity}" }
  for corners in polygons(tag) {
    if is_wood { @figures[@figures.size - 1].extend(corners) }
    if fill == "none" { @outlines.push(corners) } else { @shapes.push(Shape { paint, corners }) }
  }
}

fn Drawing.new(svg: Str) -> Drawing {
  size = Spot { x: number(attribute(svg, "width")), y: number(attribute(svg, "height")) }
  expect attribute(svg, "viewBox") == "0 0 {size.x} {size.y}"
  var drawing = Drawing { size }, is_wood = false
  for tag in svg.split('<') {
    match tag.cut('>').0.words().first() else "" {
      "g" => {
        drawing.figures.push([])
        is_wood = true
      }
      "title" if is_wood => {
        expect color(tag.trim_prefix("title>")) == drawing.shapes[drawing.shapes.size - 1].paint
      }
      "/g" => is_wood = false
      "path" => drawing.read_path(tag, is_wood)
      "circle" => {
        middle = Spot { x: number(attribute(tag, "cx")), y: number(attribute(tag, "cy")) }
        radius = number(attribute(tag, "r"))
        drawing.circles.push(Circle { middle, radius, labels_under: drawing.labels.size })
      }
      "text" => {
        // Letters stand on their y, so their middle is about a third of their size above it.
        font_size = number(attribute(tag, "font-size"))
        y = number(attribute(tag, "y")) - 0.35 * font_size
        drawing.labels.push(Label {
          words: tag.cut('>').1 else "",
          middle: Spot { x: number(attribute(tag, "x")), y },
          size: font_size,
          anchor: attribute(tag, "text-anchor") else "start",
        })
      }
      else => {}
    }
  }

  drawing
}

fn distance(a: Spot, b: Spot) -> F64 { (a.x - b.x).hypot(a.y - b.y) }

// The paints that cover a pixel, from the bottom up, or none if it's too near an edge to tell.
fn Drawing.paints_at(self, pixel: Spot) -> List<Text>? {
  var paints = List<Text>()
  for shape in @shapes {
    var is_inside = false
    for at, from in shape.corners {
      to = shape.corners[(at + 1) % shape.corners.size]
      if pixel.y < min(from.y, to.y) - blur or pixel.y > max(from.y, to.y) + blur { continue }
      side = (to.x - from.x) * (pixel.y - from.y) - (to.y - from.y) * (pixel.x - from.x)
      if side.abs() < blur * distance(from, to) { return none }
      if (from.y <= pixel.y) != (to.y <= pixel.y) and (side > 0.0) == (to.y > from.y) {
        is_inside = not is_inside
      }
    }

    if is_inside { paints.push(shape.paint) }
  }

  paints
}

// Where a figure's top left corner is, and how many pixels there are to a tick.
data Frame { corner: Spot, scale: F64 }

fn Frame.pixel(self, spot: Spot) -> Spot {
  Spot { x: @corner.x + spot.x * @scale, y: @corner.y + spot.y * @scale }
}

// Checks that a figure is on the page, clear of the captions, and has the proportions of wood
// that's this size.
fn Drawing.frame(self, figure: Int, length: F64, width: F64) -> Frame {
  var low = @figures[figure][0], high = @figures[figure][0]
  for corner in @figures[figure] {
    low = Spot { x: min(low.x, corner.x), y: min(low.y, corner.y) }
    high = Spot { x: max(high.x, corner.x), y: max(high.y, corner.y) }
  }

  frame = Frame { corner: low, scale: (high.x - low.x + high.y - low.y) / (length + width) }
  expect distance(frame.pixel(Spot { x: length, y: width }), high) < blur
  expect low.x >= 0.0 and low.y >= 0.0 and high.x <= @size.x and high.y <= @size.y
  for label in @labels {
    if label.anchor != "start" { continue }
    expect label.middle.y + label.size / 2.0 <= low.y or label.middle.y - label.size / 2.0 >= high.y
  }

  frame
}

// Spots that are spread evenly over a rectangle, and not in rows that could miss a stripe.
fn scatter(length: F64, width: F64) -> List<Spot> {
  List.filled_by(60, at => {
    x = (F64(at) + 0.414214) / 60.0  // Halfway would be on the joints of 120 rows.
    y = (F64(at) + 0.5) * 0.618034
    Spot { x: x * length, y: (y - y.floor()) * width }
  })
}

// The panel that's sawn has its own wood, with each cut marked, each slice numbered, and the
// offcuts and the ends faded.
fn check_sawing(job: Job, chosen: [List<Text>], stage: Int, drawing: Drawing) {
  panel = job.stages[stage - 1]
  made = job.stages[stage]
  frame = drawing.frame(0, panel.length.size, panel.width.size)
  for spot in scatter(panel.length.size, panel.width.size) {
    paints = drawing.paints_at(frame.pixel(spot)) else continue
    wood = job.wood_at(chosen, stage - 1, panel.untrimmed(spot)) else continue
    expected: List<Text> = match job.fate(stage, spot) {
      :slice(slice) if made.slices.has(slice) => [color(wood)]
      :slice(_) | :scrap => [color(wood), faded]
      :sawdust => [color(wood), blade]
    }

    expect paints == expected
  }

  numbers = drawing.labels.filter(label => label.anchor == "middle")
  expect numbers.size == made.starts.size and drawing.circles.size == made.starts.size
  for at, label in numbers {
    x = (label.middle.x - frame.corner.x) / frame.scale
    y = (label.middle.y - frame.corner.y) / frame.scale
    expect 0.0 < x < panel.length.size and 0.0 < y < panel.width.size
    expect label.words == "{at + 1}" and job.fate(stage, Spot { x, y }) == :slice(at + 1)

    // The number is on top of its circle, which hides nothing of the slices beside it.
    circle = drawing.circles[at]
    half_width = F64(job.sketch.rounds[stage - 1].width) * frame.scale / 2.0
    expect distance(label.middle, circle.middle) < blur and circle.radius < half_width + blur
    expect drawing.labels[circle.labels_under] == label
    expect label.size > min(half_width / 2.0, 7.0)
  }
}

// The glue-up has its own wood, with the cut list's words beside each row, the panel outlined, and
// what's trimmed away faded.
fn check_glue_up(job: Job, chosen: [List<Text>], stage: Int, rows: [Text], drawing: Drawing) {
  made = job.stages[stage]
  height = F64(made.rows.sum())
  degrees = if stage == 0 { 0 } else { job.sketch.rounds[stage - 1].degrees }
  teeth = F64(made.rows[0]) * F64(degrees).to_radians().tan().abs()
  left = made.spans.map(span => span.left).min() else panic("there's a row")
  right = made.spans.map(span => span.right).max() else panic("there's a row")
  whole = drawing.frame(drawing.figures.size - 1, right - left + 2.0 * teeth, height)
  frame = Frame { ..whole, corner: whole.pixel(Spot { x: teeth - left, y: 0.0 }) }

  low = made.untrimmed(Spot { x: 0.0, y: 0.0 })
  high = made.untrimmed(Spot { x: made.length.size, y: made.width.size })
  all_over = scatter(right - left, height).map(spot => Spot { ..spot, x: spot.x + left })
  for spot in scatter(made.solid, height) + all_over {
    paints = drawing.paints_at(frame.pixel(spot)) else continue
    span = made.spans[made.row_at(spot.y) else continue]
    if spot.x < span.left - teeth or spot.x > span.right + teeth { expect paints.is_empty() }
    if spot.x < span.left or spot.x > span.right { continue }
    wood = job.wood_at(chosen, stage, spot) else continue
    is_kept = low.x < spot.x < high.x and low.y < spot.y < high.y
    expected: List<Text> = if is_kept { [color(wood)] } else { [color(wood), faded] }
    expect paints == expected
  }

  expect drawing.outlines.size == if made.length.eaten + made.width.eaten > 0.0 { 1 } else { 0 }
  for outline in drawing.outlines {
    corners = [low, Spot { x: high.x, y: low.y }, high, Spot { x: low.x, y: high.y }]
    expect outline.size == 4
    for at, corner in corners { expect distance(outline[at], frame.pixel(corner)) < blur }
  }

  labels = drawing.labels.filter(label => label.anchor == "end")
  expect labels.map(label => copy label.words) == rows
  for row, label in labels {
    y = F64(made.rows[..row].sum()) + F64(made.rows[row]) / 2.0
    expect label.middle.y.is_near(frame.pixel(Spot { x: 0.0, y }).y, blur)
    expect label.middle.x < whole.corner.x

    // It's large enough to read, unless that would run into the next row's.
    room = F64(made.rows[row]) * frame.scale
    expect min(room, 10.0) - blur < label.size < room + blur
  }
}

fn Drawing.caption_lines(self) -> List<Text> {
  @labels.filter(label => label.anchor == "start").map(label => copy label.words)
}

// The title and the captions, as one line.
fn Drawing.captions(self) -> Text { @caption_lines().join(" ") }

// The picture ends with the entries that the cut list has after a stage's rows. Each is whole, on a
// line that fits the page.
pub fn check_entries(summary: [Text], svg: Str) {
  lines = Drawing(svg).caption_lines()
  expect lines.all(line => line.size <= 110)
  expect entries(lines).last_items(entries(summary).size) == entries(summary)
}

fn entries(lines: [Text]) -> List<Text> {
  lines.flat_map(line => line.trim_suffix(",").split_text(", ").map(entry => copy entry))
}

pub fn check_stage(job: Job, printed: Str, stage: Int, svg: Str) {
  drawing = Drawing(svg)
  chosen = lying(job, printed)
  lines = sections(printed)[stage]
  rows = job.stages[stage].rows.size
  expect drawing.figures.size == if stage == 0 { 1 } else { 2 }
  if stage > 0 { check_sawing(job, chosen, stage, drawing) }
  check_glue_up(job, chosen, stage, lines[1..=rows], drawing)

  heading = lines[0].replace(":", "")
    + if stage > 0 { " Glue the slices in this order" } else { "" }
  expect drawing.captions() == "{heading} {lines[rows + 1..].join(" ")}"
  check_entries(lines[rows + 1..], svg)
}

pub fn check_board(job: Job, printed: Str, svg: Str) {
  drawing = Drawing(svg)
  chosen = lying(job, printed)
  stage = job.stages.size - 1
  made = job.stages[stage]
  expect drawing.captions() == sections(printed)[stage + 1][0]

  frame = drawing.frame(0, made.length.size, made.width.size)
  var seen = 0
  for spot in scatter(made.length.size, made.width.size) {
    paints = drawing.paints_at(frame.pixel(spot)) else continue
    wood = job.wood_at(chosen, stage, made.untrimmed(spot)) else continue
    expect paints == [color(wood)]
    seen += 1
  }

  // Few spots are too near an edge to tell, unless the whole board is a hairline.
  if min(made.length.size, made.width.size) * frame.scale > 1.0 { expect seen >= 30 }
}
