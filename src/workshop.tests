import random
import vectors { vec2 }
import ./flips { Flip }
import ./folders
import ./helpers { wood_grid, woods_at }
import ./model { Spot }
import ./parser
import ./pictures
import ./plan { Mistake }
import ./report
import ./shapes
import ./sketches { careless_sketch, plan_text, started_job, steps_per_tick }

// Follows a plan in millimeters, with a blade that's 2 wide.
fn outcome_of(lines: Str) -> Outcome { follow(parser.parse("units mm\nkerf 2\n{lines}")) }

fn board_of(lines: Str, columns: Int, rows: Int) -> List<Text> {
  outcome = outcome_of(lines)
  wood_grid(outcome.board() else panic("the wood ran out"), columns, rows)
}

const two_stripes = "length 48\nstrip maple 10\nstrip walnut 10\n"

test "turning every other slice makes a checkerboard" {
  expect board_of(two_stripes + "cut 10\npin odd\npin even turned", 2, 4)
    == ["10", "01", "10", "01"]
}

test "each way of lying mirrors a slice as it would on the bench" {
  // This makes one slice with a different wood in each corner.
  corners = """
    length 22
    strip ash 10
    strip beech 10
    strip cherry 10
    strip oak 10
    cut 10
    pin 1
    pin 2 turned
    cut 20 into 1

    """
  expect board_of(corners + "pin 1", 2, 2) == ["03", "12"]
  expect board_of(corners + "pin 1 flipped", 2, 2) == ["12", "03"]
  expect board_of(corners + "pin 1 turned", 2, 2) == ["21", "30"]
  expect board_of(corners + "pin 1 tumbled", 2, 2) == ["30", "21"]
}

test "a pin follows its slice, wherever that's glued" {
  expect board_of(two_stripes + "cut 10\norder 3 1\npin 1\npin 2-3 turned", 2, 2) == ["01", "10"]
}

// Its slices are 50 long, and have one walnut block, which is second from the left as they're cut.
const one_block = "length 34\nstrip maple 30\nstrip walnut 10\nstrip maple 10\ncut 10\n"

test "a slice is slid the way that the plan says, however it lies" {
  standing = each("", " on end\nthickness 7")
  (way, side, rows) = each(
    ("as-cut", "right", "1000 0100"),
    ("flipped", "right", "1000 0100"),
    ("turned", "right", "1000 0001"),
    ("tumbled", "right", "1000 0001"),
    ("as-cut", "left", "0100 1000"),
    ("flipped", "left", "0100 1000"),
    ("turned", "left", "0100 0010"),
    ("tumbled", "left", "0100 0010"),
  )

  lines = "{one_block.trim_end()}{standing}\norder 1 2\npin 1\npin 2 {way}\nslide 2 {side} 10"
  expect board_of(lines, 4, 2).join(" ") == rows
}

test "slides add up, follow their slice, and move it once for each line" {
  lines = each(
    "slide 1 left 10",
    "slide 1 1 odd left 10\nslide 3 right 10",
    "slide 1 left 25\nslide 1 right 15",
  )
  expect board_of(one_block + "order 2 1 3\npin all\n{lines}", 4, 3) == ["0100", "1000", "0100"]
}

test "sliding an offcut, or all the rows alike, leaves the board as it was" {
  lines = each("slide 3 left 900", "slide 1-2 right 1000000\n".repeat(9))
  expect board_of(one_block + "order 1 2\n{lines}", 5, 2) == ["01000", "01000"]
}

test "a trim keeps what's halfway between the farthest rows, even if it takes one off" {
  // The rows lie at 0, 0 and 20, so the middle is 10 to the right of the second row's.
  expect board_of(one_block + "pin all\nslide 3 right 20\ntrim 30 x 10", 3, 1) == ["000"]
  expect board_of(one_block + "pin all\nslide 3 left 20\ntrim 30 x 10", 3, 1) == ["010"]
}

test "a slid slice isn't pinned, and its flip is judged where it's slid to" {
  expect board_of(one_block + "order 1 2\npin 1\nslide 2 left 20", 3, 2) == ["010", "010"]
}

test "slid rows have to overlap, by a blade width at each end if they're slanted" {
  expect outcome_of(one_block + "slide 2 left 49.999999").board()?.length == 1
  expect outcome_of(one_block + "slide 2 left {each(50, 51, 1_000_000)}").shortage
    == Shortage { line: 7, lack: :overlap }

  // Each slice is solid for 30 * sqrt(2) - 10.
  slanted = "length 100\nstrip oak 30\ncut 10 at 45\nslide 2 right "
  expect outcome_of(slanted + "28").board()?.length == 426_406
  expect outcome_of(slanted + "28.5").shortage == Shortage { line: 5, lack: :overlap }
}

test "a slice can't be pinned in two ways" {
  expect outcome_of(two_stripes + "cut 10\npin all\npin 1\npin 3 turned") fails Mistake {
    line: some(9),
    message: "slice 3 is pinned another way on line 7",
  }
}

test "a round is refused for its first contradiction, however much wood there is" (seed: u32) {
  var rng = random.new(seed)
  for _ in 0..20 {
    drawn = careless_sketch(edit rng)
    round = drawn.rounds[0]
    written = parser.parse(plan_text(drawn))
    if round.first_used_twice() is some(slice) {
      expected = Mistake { line: 6, message: "slice {slice} is used twice" }
      expect follow(written) fails Mistake(mistake) and mistake == expected
    } else if round.first_pinned_two_ways() is some(slice) {
      first = round.pins.find_where(pin => pin.holds(slice)) else panic("it's pinned")
      other = round.pins.find_where(pin => pin.holds(slice) and pin.way != round.pins[first].way)
        else panic("it's pinned again")

      pins_line = if round.order.is_empty() { 6 } else { 7 }
      message = "slice {slice} is pinned another way on line {pins_line + first}"
      expected = Mistake { line: pins_line + other, message }
      expect follow(written) fails Mistake(mistake) and mistake == expected
    } else {
      expect follow(written).stages.size > 0
    }
  }
}

test "a trim keeps the middle of its glue-up, and the next round saws what's kept" {
  stripes = "length 50\nstrip ash 10\nstrip beech 10\nstrip cherry 10\ntrim 22 x 20\n"
  expect board_of(stripes, 1, 4) == ["0", "1", "1", "2"]
  expect board_of(stripes + "cut 10", 4, 2) == ["2110", "2110"]
  expect board_of(stripes + "cut 10\ntrim 10 x 20", 4, 2) == ["1111", "1111"]
}

test "slanted slices can be trimmed to any size up to the largest" {
  outcome = outcome_of("length 100\nstrip oak 30\ncut 10 at 45\ntrim {each(28.42, 28.0, 1.0)} x 30")
  expect outcome.shortage is none
}

test "random plans stop, use their slices and look as the model says" (seed: u32) {
  var rng = random.new(seed)
  job = started_job(edit rng)
  written = parser.parse(plan_text(job.sketch))
  outcome = follow(written)
  expected = job.stages
  expect outcome.stages.size == expected.size
  expect (outcome.board() is not none) == (job.ending is :board)

  var lying = List<List<Text>>()
  for at in 1..expected.size {
    sawing = outcome.stages[at].sawing else panic("a round saws")
    placements = sawing.arrangement.placements
    expect placements.map(placement => Int(placement.slice)) == expected[at].slices
    expect sawing.sorting.offcuts.size == expected[at].starts.size - placements.size
    lying.push(placements.map(placement => "{placement.flip.word}"))
    for row, slice in expected[at].slices {
      for way in job.sketch.rounds[at - 1].pinned_ways(slice) { expect lying[at - 1][row] == way }
    }
  }

  tick = steps_per_tick(job.sketch, written.ruler.steps)
  for at, made in expected {
    panel = outcome.stages[at].trimmed.panel
    expect (F64(panel.length) / tick).is_near(made.length.size, 1e-4)
    expect F64(panel.width) == (made.width.size * tick).round()
    for _ in 0..30 {
      x = (0.001 + 0.998 * rng.float()) * made.length.size
      y = rng.float() * made.width.size
      wood = job.wood_at(lying, at, made.untrimmed(Spot { x, y })) else continue
      point = vec2(x - made.length.size / 2.0, y - made.width.size / 2.0).scale(tick)
      expect woods_at(panel.pieces, point).map(id => written.woods[id].name) == [wood]
    }
  }
}

test "no wood appears or vanishes, and every panel is solid" (seed: u32) {
  var rng = random.new(seed)
  drawn = started_job(edit rng).sketch
  written = parser.parse(plan_text(drawn))
  tick = steps_per_tick(drawn, written.ruler.steps)
  thickness = drawn.thickness.map(ticks => F64(ticks) * tick) else 1.0
  var left = F64(drawn.length * drawn.strips.sum(strip => strip.width)) * tick * tick * thickness
  tolerance = left * 1e-9
  for stage in follow(written).stages {
    panel = stage.trimmed.panel
    left -= stage.waste(1).sawdust + stage.waste(1).scrap
    expect (panels.area(panel.pieces) * F64(panel.thickness)).is_near(left, tolerance)
    expect (F64(panel.length) * F64(panel.width) * F64(panel.thickness)).is_near(left, tolerance)
  }
}

test "the share that lines up is what a walk along each joint of the panel finds" (seed: u32) {
  var rng = random.new(seed)
  stages = follow(parser.parse(plan_text(started_job(edit rng).sketch))).stages
  stage = stages[stages.size - 1]
  sawing = stage.sawing else return
  arrangement = sawing.arrangement
  expect arrangement.matched_unaided <= arrangement.matched <= arrangement.joint_length

  // A step can be misjudged only where a piece begins or ends in it.
  steps = 200
  panel = stage.trimmed.panel
  step = F64(panel.length) / F64(steps)
  var matched = 0.0, doubt = 0.0, walked = 0
  for row in 1..arrangement.placements.size {
    y = F64(stage.glued.row_widths[..row].sum(width => Int(width)))
      - F64(stage.glued.width) / 2.0
      - stage.trimmed.center.y
    if y.abs() >= F64(panel.width) / 2.0 { continue }
    walked += panel.length
    near = panel.pieces.filter(piece => piece.shape.corners.any(at => at.y.is_near(y, 1.0)))
    doubt += F64(near.size) * step / 2.0
    for at in 0..steps {
      x = (F64(at - steps / 2) + 0.4321) * step
      if woods_at(near, vec2(x, y - 0.1)) == woods_at(near, vec2(x, y + 0.1)) { matched += step }
    }
  }

  expect arrangement.joint_length == walked
  expect matched.is_near(F64(arrangement.matched), 1.2 * doubt)
}

// Its glue lines fall halfway between two steps, so the pieces beside one may round it differently.
test "no more of a joint lines up than there is" {
  written = parser.parse("""
    units in
    kerf 1/3
    length 20 3/4
    strip ash 5 11/12
    strip beech 6 1/6
    strip cherry 9 1/6
    strip oak 3 1/4
    strip wenge 3 5/6
    cut 1 5/12 at 14
    cut 2 5/6 into 8
    pin 1-2
    """)

  sawing = follow(written).stages[2].sawing else panic("a round saws")
  expect sawing.arrangement.matched <= sawing.arrangement.joint_length
}

fn first_flips(lines: Str) -> List<Flip> {
  sawing = outcome_of(lines).stages[1].sawing else panic("a round saws")
  sawing.arrangement.placements.map(placement => placement.flip)
}

test "no fraction elsewhere changes a round's flips, even if they gain next to nothing" (
  seed: u32,
) {
  var rng = random.new(seed)
  other_line = "{["thickness", "cut"][rng.below(2)]} 1 1/{rng.between(2, 80)}"

  // These fall on both sides of each limit, but never just on one, where rounding could decide.
  for nanometers in 80..=720 by 80 {
    hair = nanometers.zero_pad(6)
    rounds: List<Text> = [
      "strip oak 20\nstrip ash 9\nstrip oak 20.{hair}\ncut 10 into 2\npin 1 turned",
      "strip oak 22\nstrip ash 0.{hair}\nstrip oak 21\ncut 20 along",
    ]

    for round in rounds {
      expect first_flips("length 99\n{round}\n{other_line}") == first_flips("length 99\n{round}")
    }
  }
}

test "hundreds of slanted stripes don't add up to enough error to decide a tie" {
  strips = "strip oak 6.35\nstrip ash 19.05\n".repeat(each(50, 250, 500))
  round = "cut 50.8 at 30 into 6\nslide 2 left 19.05\n{each("", "thickness 1 1/3")}"
  expect first_flips("length 50800\n{strips}{round}")
    == [:turned, :as_cut, :turned, :turned, :turned, :turned]
}

// In millimeters, from a nanometer up to `digits` digits of them, and as likely to be tiny as huge.
fn extreme_length(edit rng: random.Rng, digits: Int) -> Text {
  nanometers = rng.between(1, 10.pow(rng.between(max(digits - 4, 0), digits)))
  "{nanometers / 1_000_000}.{(nanometers % 1_000_000).zero_pad(6)}"
}

// It has few slices, however fine they are.
fn extreme_plan(edit rng: random.Rng) -> Text {
  digits = rng.between(3, 12)
  var text = "units mm\nkerf {extreme_length(edit rng, rng.between(0, digits - 2))}\n"
  text.add("length {extreme_length(edit rng, digits)}\n")
  for _ in 0..rng.between(1, 4) {
    text.add("strip oak {extreme_length(edit rng, digits - 1)}\n")
  }

  if rng.below(3) == 0 {
    thickness = extreme_length(edit rng, digits)
    width = extreme_length(edit rng, digits - 2)
    text.add("thickness {thickness}\ncut {width} into {rng.between(1, 4)} on end\n")
    if rng.below(2) == 0 {
      text.add("flatten to {extreme_length(edit rng, digits - 3)}\n")
    }
  }

  angles = ["0", "0", "0.0000001", "0.01", "30", "45", "60", "89", "89.9999"]
  for _ in 0..rng.between(1, 3) {
    text.add("cut {extreme_length(edit rng, digits - 2)} {["across", "along"][rng.below(2)]}")
    text.add(" at {["", "-"][rng.below(2)]}{angles[rng.below(angles.size)]}")
    text.add(" into {rng.between(1, 4)}\n")
    if rng.below(3) == 0 {
      text.add(
        "slide odd {["left", "right"][rng.below(2)]} {extreme_length(edit rng, digits - 2)}\n"
      )
    }
  }

  text
}

test "from a nanometer to a kilometer and at any angle, no wood is lost and it can be drawn" (
  seed: u32,
) {
  var rng = random.new(seed)
  written = parser.parse(extreme_plan(edit rng))
  outcome = follow(written)
  var before = F64(written.length) * F64(written.strips.sum(strip => Int(strip.width)))
  before *= F64(written.thickness else 1)
  for stage in outcome.stages {
    panel = stage.trimmed.panel
    kept = panels.area(panel.pieces)
    waste = stage.waste(1)
    volume = kept * F64(panel.thickness)
    expect (volume + waste.sawdust + waste.scrap).is_near(before, before * 1e-6)

    // An edge may be snapped to a corner that's within the slack of it.
    edges = 2.0 * F64(panel.length + panel.width)
    expect kept.is_near(F64(panel.length) * F64(panel.width), shapes.slack * edges)
    before = volume
  }

  shown = pictures.draw(written, outcome).map(picture => copy picture.svg)
  expect shown.all(text => folders.opens_like_a_page(text.bytes.first_items(folders.opening_bytes)))
  for text in shown + [report.report(written, outcome)] {
    expect not text.contains("NaN") and not text.contains("inf")
  }
}

test "wood that a trim's sides take off still limits its length, with or without slides" {
  strips = "length 240\nstrip oak 60\n"
  slid = "cut 20 into 3\nslide 1 right 10\nslide 3 left 10\ntrim 50 x 20"
  angled = "cut 60 at 45 into 1\ntrim 40 x 20"
  expect outcome_of(strips + slid).shortage?.lack is some(:trim(_, _, _))
  expect outcome_of(strips + angled).shortage?.lack is some(:trim(_, _, _))
}
