// Random plans for the model, and their text. Sizes are drawn near the wood that's really there, so
// that many cuts and trims only just fit, or only just don't.
import random { Rng }
import ./model {
  Job, Name, Sketch, SketchPin, SketchRound, SketchSlide, SketchStrip, SketchTrim, Tick, ways,
}

const woods: List<Text> = ["ash", "beech", "cherry", "oak", "wenge"]

fn random_name(edit rng: Rng, count: Int) -> Name {
  slice = rng.between(1, count + 1)
  match rng.below(6) {
    0 => :odd
    1 => :even
    2 => :all
    3 => :range(slice, rng.between(1, count))
    else => :range(slice, slice)
  }
}

fn random_order(edit rng: Rng, count: Int) -> List<Name> {
  var shuffled = List.filled_by(min(count, rng.between(1, 9)), at => Name.range(at + 1, at + 1))
  rng.shuffle(edit shuffled)
  if shuffled.size > 2 { shuffled.truncate(shuffled.size - rng.below(3)) }
  middle = rng.between(1, count)
  match rng.below(13) {
    0..=3 => []
    4..=6 => shuffled
    7 => [:even, :odd]
    8 => if middle < count { [:range(count, middle + 1), :range(1, middle)] } else { [:all] }
    9 | 10 => [random_name(edit rng, count)]
    11 => [:range(min(middle, rng.between(2, 4)), 1)]
    else => [random_name(edit rng, count), random_name(edit rng, count)]
  }
}

fn random_pins(edit rng: Rng, count: Int) -> List<SketchPin> {
  slices: List<List<Name>> = match rng.below(8) {
    0..=3 => List.filled_by(min(rng.below(4), count), at => [:range(at + 1, at + 1)])
    4 => [[:odd], [:even]]
    5 | 6 => [List.filled_by(rng.between(1, 2), _ => random_name(edit rng, count))]
    else => List.filled_by(rng.below(3), _ => [random_name(edit rng, count)])
  }

  slices.map(names => SketchPin { slices: names, way: ways[rng.below(ways.size)] })
}

// Some are less than a blade width, some cancel out, and some leave the rows barely overlapping.
fn random_slides(edit rng: Rng, count: Int, breadth: Int, kerf: Int) -> List<SketchSlide> {
  usual = rng.between(1, breadth / 6 + 1)
  highest = if rng.below(4) == 0 { count } else { max(count - 1, 1) }  // A name may be one past it.
  List.filled_by(max(rng.between(-4, 3), 0), _ => SketchSlide {
    slices: List.filled_by(rng.between(1, 2), _ => random_name(edit rng, highest)),
    is_left: rng.below(2) == 0,
    size: match rng.below(20) {
      0 => max(breadth - rng.below(3), 1)
      1..=6 => rng.between(1, 2 * kerf)
      7..=11 => rng.between(1, usual)
      else => usual
    },
  })
}

fn random_size(edit rng: Rng, have: F64, kerf: Int) -> Int {
  whole = have.floor().to_int() else panic("a panel is small")
  spare = match rng.below(7) {
    0 => 0
    1 => rng.between(-1, 2 * kerf)
    2 => rng.between(kerf, 2 * kerf)
    3 => rng.between(1, max(kerf - 1, 1))
    4 => rng.below(whole + 1)
    else => 2 * kerf + rng.below(whole / 3 + 1)
  }

  max(whole - spare, 1)
}

// Perhaps a trim for the last glue-up of a sketch.
fn random_trim(edit rng: Rng, sketch: Sketch) -> SketchTrim? {
  made = try sketch.follow().stages.get(sketch.rounds.size)
  if rng.below(3) > 0 { return none }
  length = random_size(edit rng, made.length.size, sketch.kerf)
  if made.slices.size > 2 and rng.below(5) == 0 {
    // Its sides fall exactly on joints.
    rows = made.slices.size - 2 * rng.between(1, (made.slices.size - 1) / 2)
    return SketchTrim { length, width: rows * made.rows[0] }
  }

  SketchTrim { length, width: random_size(edit rng, made.width.size, sketch.kerf) }
}

// Perhaps a thickness to flatten the last glue-up of a sketch to.
fn random_flatten(edit rng: Rng, sketch: Sketch) -> Int? {
  made = try sketch.follow().stages.get(sketch.rounds.size)
  if sketch.thickness is none or rng.below(2) == 0 { return none }
  match rng.below(12) {
    0 => made.thickness + 1
    1 | 2 => made.thickness
    else => rng.between(1, made.thickness)
  }
}

// `to_end_grain` counts down to the round that's on end, if one is planned.
fn random_round(edit rng: Rng, sketch: Sketch, to_end_grain: Int) -> SketchRound {
  var round = SketchRound {
    width: rng.between(5, 34),
    is_along: rng.below(3) == 0,
    degrees: rng.below(2) * rng.between(-75, 75),
    is_on_end: to_end_grain == 0 or rng.below(50) == 0,
  }

  if to_end_grain >= 0 {
    round = SketchRound { ..round, is_along: to_end_grain > 0, degrees: 0 }
  }

  panel = sketch.follow().stages.get(sketch.rounds.size) else return round
  if panel.slice_starts(round, sketch.kerf).is_empty() { round.degrees /= 5 }
  if round.degrees == 0 and rng.below(3) == 0 {
    // The last slice ends flush with the panel, if any width from here on does that.
    reach = panel.at_the_saw(round).0.floor().to_int() else panic("a panel is small")
    while round.width < reach and (reach + sketch.kerf) % (round.width + sketch.kerf) != 0 {
      round.width += 1
    }
  }

  fit = max(panel.slice_starts(round, sketch.kerf).size, 1)
  round.into = match rng.below(6) {
    0 => rng.between(1, fit)
    1 => fit + rng.below(3) / 2
    else => none
  }

  round.order = random_order(edit rng, round.into else fit)
  round.pins = random_pins(edit rng, round.into else fit)
  breadth = panel.at_the_saw(round).1.floor().to_int() else panic("a panel is small")
  round.slides = random_slides(edit rng, round.into else fit, breadth, sketch.kerf)
  round
}

// Its one round names slices at random, whether or not there's the wood for them.
pub fn careless_sketch(edit rng: Rng) -> Sketch {
  round = SketchRound {
    width: 10,
    is_along: false,
    degrees: 0,
    order: List.filled_by(rng.below(4), _ => random_name(edit rng, 20)),
    pins: List.filled_by(rng.below(5), _ => SketchPin {
      slices: List.filled_by(rng.between(1, 2), _ => random_name(edit rng, 20)),
      way: ways[rng.below(ways.size)],
    }),
  }

  Sketch {
    is_in_inches: false,
    tick: Tick { above: 1, below: 1 },
    kerf: 1,
    length: rng.between(1, 300),
    strips: [SketchStrip { wood: "oak", width: 10 }],
    rounds: [round],
  }
}

// A millimeter or a sixteenth of an inch, or else a fraction that's up to twice as large.
fn random_tick(edit rng: Rng, is_in_inches: Bool) -> Tick {
  parts = [1, rng.between(3, 13), rng.between(14, 999)][rng.below(3)]
  Tick { above: parts + rng.below(parts), below: if is_in_inches { 16 * parts } else { parts } }
}

// It may end in any way, including a mistake.
pub fn any_job(edit rng: Rng) -> Job {
  repeats_woods = rng.below(2) == 0
  is_in_inches = rng.below(2) == 0
  var sketch = Sketch {
    is_in_inches,
    tick: random_tick(edit rng, is_in_inches),
    kerf: rng.between(1, 4),
    length: rng.between(200, 799),
    thickness: if rng.below(2) == 0 { rng.between(5, 40) } else { none },
    strips: List.filled_by(rng.between(1, woods.size), at => {
      wood = woods[if repeats_woods { rng.below(3) } else { at }]
      SketchStrip { wood, width: rng.between(2, 121) }
    }),
  }

  sketch.flatten = random_flatten(edit rng, sketch)
  sketch.trim = random_trim(edit rng, sketch)
  end_grain = if sketch.thickness is none { -1 } else { [-1, -1, 0, 0, 1, 2][rng.below(6)] }
  for at in 0..[0, 1, 1, 2, 3, 3][rng.below(6)] {
    sketch.rounds.push(random_round(edit rng, sketch, end_grain - at))
    sketch.rounds[at].flatten = random_flatten(edit rng, sketch)
    sketch.rounds[at].trim = random_trim(edit rng, sketch)
  }

  sketch.follow()
}

// It has no mistake, and finishes at least its first stage.
pub fn started_job(edit rng: Rng) -> Job {
  loop {
    job = any_job(edit rng)
    if job.ending is not :mistake and job.stages.size > 0 { return job }
  }
}

// Its length is automatic, and it may end in any way.
pub fn auto_job(edit rng: Rng) -> Job {
  loop {
    sketch = any_job(edit rng).sketch
    first = sketch.rounds.first() else continue
    if first.is_along or first.into is none { continue }
    tick = Tick { above: 1, below: if sketch.is_in_inches { 16 } else { 1 } }
    spare = rng.below(2) * rng.between(1, 60)
    return Sketch { ..sketch, tick, trim: none }.with_auto_length(spare).follow()
  }
}

// Its strips read the same from both sides, so different ways of flipping its angled slices tie.
pub fn symmetric_job(edit rng: Rng) -> Job {
  half = List.filled_by(rng.between(2, 3), at => {
    SketchStrip { wood: woods[at], width: rng.between(12, 40) }
  })

  rounds = List.filled_by(rng.between(1, 2), at => SketchRound {
    width: rng.between(8, 20),
    is_along: at > 0,
    degrees: if at == 0 { rng.between(1, 45) } else { 0 },
    into: if at == 0 { rng.between(3, 8) } else { none },
    slides: [SketchSlide { slices: [:even], is_left: rng.below(2) == 0, size: rng.between(1, 12) }],
  })

  is_in_inches = rng.below(2) == 0
  tick = random_tick(edit rng, is_in_inches)
  strips = half + half.reversed()
  Sketch { is_in_inches, tick, kerf: 2, length: 600, strips, rounds }.follow()
}

pub fn steps_per_tick(sketch: Sketch, steps_per_unit: Int) -> F64 {
  F64(steps_per_unit) * F64(sketch.tick.above) / F64(sketch.tick.below)
}

pub fn unit(sketch: Sketch) -> Str {
  if sketch.is_in_inches { "in" } else { "mm" }
}

// A length in the plan's unit, as a whole number and a fraction.
pub fn amount(sketch: Sketch, ticks: Int) -> Text {
  if ticks == 0 { return "0" }
  (above, below) = (ticks * sketch.tick.above, sketch.tick.below)
  common = above.gcd(below)
  var parts = List<Text>()
  if above >= below { parts.push("{above / below}") }
  if common < below { parts.push("{above % below / common}/{below / common}") }
  parts.join(" ")
}

fn names_text(names: [Name]) -> Text {
  words: List<Text> = names.map(name => match name {
    :range(from, to) => if from == to { "{from}" } else { "{from}-{to}" }
    :odd => "odd"
    :even => "even"
    :all => "all"
  })

  words.join(" ")
}

fn flatten_line(sketch: Sketch, thickness: Int?) -> Text {
  ticks = thickness else return ""
  "flatten to {amount(sketch, ticks)}\n"
}

fn trim_line(sketch: Sketch, trim: SketchTrim?) -> Text {
  size = trim else return ""
  "trim {amount(sketch, size.length)} x {amount(sketch, size.width)}\n"
}

pub fn plan_text(sketch: Sketch) -> Text {
  var text = "units {unit(sketch)}\nkerf {amount(sketch, sketch.kerf)}\n"
  text.add(match sketch.spare {
    none => "length {amount(sketch, sketch.length)}\n"
    some(0) => "length auto\n"
    some(spare) => "length auto plus {amount(sketch, spare)}\n"
  })

  if sketch.thickness is some(ticks) { text.add("thickness {amount(sketch, ticks)}\n") }
  for strip in sketch.strips {
    text.add("strip {strip.wood} {amount(sketch, strip.width)}\n")
  }

  text.add(flatten_line(sketch, sketch.flatten) + trim_line(sketch, sketch.trim))
  for round in sketch.rounds {
    text.add("cut {amount(sketch, round.width)} {if round.is_along { "along" } else { "across" }}")
    text.add(" at {round.degrees}{if round.into is some(count) { " into {count}" } else { "" }}")
    text.add(if round.is_on_end { " on end\n" } else { "\n" })
    if round.order.size > 0 { text.add("order {names_text(round.order)}\n") }
    for pin in round.pins { text.add("pin {names_text(pin.slices)} {pin.way}\n") }
    for slide in round.slides {
      side = if slide.is_left { "left" } else { "right" }
      text.add("slide {names_text(slide.slices)} {side} {amount(sketch, slide.size)}\n")
    }

    text.add(flatten_line(sketch, round.flatten) + trim_line(sketch, round.trim))
  }

  text
}

test "the random plans use every kind of line, and end in every way" {
  var rng = random.new(1)
  jobs = List.filled_by(500, _ => any_job(edit rng))
  expect jobs.any(job => job.ending is :mistake) and jobs.any(job => job.ending is :bad_trim(_, _))
  expect jobs.any(job => job.ending is :too_few_slices(_, _, _))
  expect jobs.any(job => job.ending is :no_overlap) and jobs.any(job => job.ending is :too_thin(_))

  boards = jobs.filter(job => job.ending is :board)
  expect boards.size > 250 and boards.count(job => job.stages.size == 4) > 25
  for words in ["units in", "trim", "into", "along", "order odd", "even", "all", "2-1", "tumbled"] {
    expect boards.any(job => plan_text(job.sketch).contains(words))
  }

  expect 100 < boards.count(job => job.sketch.thickness is not none) < boards.size - 100

  expect boards.count(job => job.sketch.rounds.any(round => round.flatten is not none)) > 25

  // Each round is on end in some, and some of those are sawn again at an angle.
  for at in 0..3 {
    expect boards.any(job => job.sketch.rounds.get(at)?.is_on_end == true)
  }

  standing = boards.filter(job => job.sketch.rounds.any(round => round.is_on_end))
  expect standing.size > 25
  expect standing.any(job => job.sketch.rounds.any(round => round.degrees != 0))

  // Straight, slanted and standing rows are slid out of line, and some are then sawn again.
  var staggered = List<SketchRound>(), sawn_again = 0
  for job in boards {
    for at, round in job.sketch.rounds {
      if job.stages[at + 1].spans.all(span => span.left == 0.0) { continue }
      staggered.push(round)
      if at + 1 < job.sketch.rounds.size { sawn_again += 1 }
    }
  }

  expect staggered.count(round => round.degrees == 0) > 25 and sawn_again > 10
  expect staggered.count(round => round.degrees != 0) > 10
  expect staggered.any(round => round.is_on_end) and staggered.any(round => round.trim is not none)

  // Some trims shave off less than a blade width, at the ends and at the sides.
  trims = boards.flat_map(job => job.stages.map(made => (made, F64(job.sketch.kerf))))
  expect trims.count(((made, kerf)) => 0.0 < made.length.eaten < kerf) > 10
  expect trims.count(((made, kerf)) => 0.0 < made.width.eaten < kerf) > 10

  // Some keep just a few of their joints, and some keep none.
  expect trims.count(((made, _)) => 0 < made.joints_kept() < made.slices.size - 1) > 10
  expect trims.any(((made, _)) => made.joints_kept() == 0 and made.slices.size > 1)
}
