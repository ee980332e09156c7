// Reads what the program prints, as a woodworker would, and compares every line with the model.
import ./model { Job, Made, Sketch, first_of_best, most_lined_up, preference, ways }
import ./sketches { amount, plan_text, unit }

// The lines of each stage, of the board and of the lumber, with single spaces between their words.
pub fn sections(printed: Str) -> List<List<Text>> {
  printed.split_text("\n\n")
    .filter(section => section != "")
    .map(section => { section.lines().map(line => line.words().list().join(" ")) })
}

// The word for how each row of each round lies.
pub fn lying(job: Job, printed: Str) -> List<List<Text>> {
  listed = sections(printed)
  List.filled_by(max(job.stages.size - 1, 0), round => {
    rows = listed[round + 1][1..=job.stages[round + 1].rows.size]
    rows.map(row => copy (row.words().get(2) else panic("\"{row}\" has no way to lie")))
  })
}

// What the line has in place of each # of the pattern.
fn blanks(line: Str, pattern: Str) -> List<Text> {
  fixed = pattern.split('#').list()
  var rest = line.strip_prefix(fixed[0]) else panic("\"{line}\" isn't like \"{pattern}\"")
  var found = List<Text>()
  for words in fixed[1..] {
    (blank, some(after)) = rest.cut_text(words) else panic("\"{line}\" isn't like \"{pattern}\"")
    found.push(blank)
    rest = after
  }

  expect rest == ""
  found
}

fn number(text: Str) -> F64 { text.to_float() else panic("\"{text}\" isn't a number") }

// A size is a fraction if it's in sixty-fourths of an inch. Otherwise it's rounded to 0.0001 in or
// 0.01 mm, and only a plank's is rounded up.
fn as_shown(sketch: Sketch, ticks: Int, rounds_up: Bool = false) -> Text {
  (above, below) = (ticks * sketch.tick.above, sketch.tick.below)
  if sketch.is_in_inches and 64 * above % below == 0 { return amount(sketch, ticks) }
  scale = if sketch.is_in_inches { 10_000 } else { 100 }
  parts = if rounds_up { (scale * above).ceil_div(below) } else { scale * above / below }
  "{F64(parts) / F64(scale)}"
}

fn check_size(sketch: Sketch, shown: Str, ticks: F64) {
  if ticks == ticks.round() {
    expect shown == as_shown(sketch, ticks.to_int() else panic("a size is small"))
    return
  }

  value = shown.words().list().sum(word => {
    (above, below) = word.cut('/')
    number(above) / number(below else "1")
  })

  per_unit = F64(sketch.tick.below) / F64(sketch.tick.above)
  step = if sketch.is_in_inches { 0.0001 } else { 0.01 }
  expect (ticks - 1e-4) / per_unit - step < value <= (ticks + 1e-4) / per_unit
}

fn check_sizes(sketch: Sketch, line: Str, before: Str, length: F64, width: F64) {
  shown = blanks(line, "{before}# x # {unit(sketch)}")
  check_size(sketch, shown[0], length)
  check_size(sketch, shown[1], width)
}

// It ends with its thickness, if the plan has one.
fn check_panel(sketch: Sketch, line: Str, before: Str, made: Made) {
  thickness = if sketch.thickness is none { "" } else { " x {as_shown(sketch, made.thickness)}" }
  shown = blanks(line, "{before}# x #{thickness} {unit(sketch)}")
  check_size(sketch, shown[0], made.length.size)
  check_size(sketch, shown[1], made.width.size)
}

// It's shown to a tenth.
fn check_percent(shown: Str, part: F64, whole: F64) {
  expect number(shown).is_near(100.0 * part / whole, 0.051)
}

fn counted(count: Int, noun: Str) -> Text {
  if count == 1 { "1 {noun}" } else { "{count} {noun}s" }
}

fn measure(sketch: Sketch, ticks: Int) -> Text { "{as_shown(sketch, ticks)} {unit(sketch)}" }

fn slab_lines(sketch: Sketch) -> List<Text> {
  strips = counted(sketch.strips.size, "strip")
  var lines: List<Text> = ["Stage 0: Glue {strips}, each {measure(sketch, sketch.length)} long"]
  for strip in sketch.strips { lines.push("{strip.wood} {measure(sketch, strip.width)}") }
  lines
}

// The plan decides everything in these but how the slices that aren't pinned lie.
fn round_lines(job: Job, stage: Int, chosen: [Text]) -> List<Text> {
  made = job.stages[stage]
  round = job.sketch.rounds[stage - 1]
  direction = if round.is_along { "along" } else { "across" }
  angle = if round.degrees == 0 { "" } else { " at {round.degrees} degrees" }
  standing = if round.is_on_end { ", and stand them on end" } else { "" }
  var lines: List<Text> = [
    "Stage {stage}: Saw {counted(made.starts.size, "slice")}, "
      + "each {measure(job.sketch, round.width)} wide, {direction} the panel{angle}{standing}",
  ]

  for row, slice in made.slices {
    expect ways.has(chosen[row])
    lines.push(match round.pinned_ways(slice).first() {
      some(way) => "slice {slice} {way} (pinned)"
      none if chosen[row] == "as-cut" => "slice {slice} as-cut"
      none => "slice {slice} {chosen[row]} (suggested)"
    })
  }

  slid = made.slices.filter(slice => round.slid(slice) != 0).map(slice => {
    ticks = round.slid(slice)
    "slice {slice} {if ticks > 0 { "right" } else { "left" }} {measure(job.sketch, ticks.abs())}"
  })

  if slid.size > 0 { lines.push("Slide: {slid.join(", ")}") }

  offcuts = List.filled_by(made.starts.size, at => at + 1).filter(n => not made.slices.has(n))
  if offcuts.size > 0 {
    lines.push("Offcuts: {offcuts.map(n => "slice {n}").join(", ")}")
  }

  lines
}

// The flips that are printed line up as much as is said, no others that keep to the pins line up
// more, none of the best comes before them, and no slice would do as well in a simpler way.
fn check_joints(job: Job, chosen: [List<Text>], stage: Int, line: Str) {
  made = job.stages[stage]
  joints = job.joints(chosen, stage)
  pins = made.slices.map(slice => job.sketch.rounds[stage - 1].pinned_ways(slice))
  printed: List<List<Text>> = chosen[stage - 1].map(way => [way])
  unaided: List<List<Text>> = pins.map(pin => if pin.is_empty() { ["as-cut"] } else { pin })
  lined_up = most_lined_up(joints, printed)

  // A flip that gains about a thousandth of a millimeter isn't made.
  negligible = 0.0015 * F64(pins.size) / made.length.size
  free = pins.map(pin => if pin.is_empty() { ways } else { pin })
  expect lined_up >= most_lined_up(joints, free) - negligible

  rounding = 1e-5 / made.length.size
  expect preference(chosen[stage - 1]) <= preference(first_of_best(joints, free, rounding))
  for row, choices in free {
    for simpler in choices {
      if simpler == printed[row][0] { break }
      var changed = copy printed
      changed[row] = [simpler]
      expect most_lined_up(joints, changed) < lined_up - rounding
    }
  }

  kept = F64(made.joints_kept())
  if printed == unaided {
    check_percent(blanks(line, "Joints: #% lined up")[0], lined_up, kept)
  } else {
    shown = blanks(line, "Joints: #% lined up, or #% without the suggested flips")
    check_percent(shown[0], lined_up, kept)
    check_percent(shown[1], most_lined_up(joints, unaided), kept)
  }
}

fn check_board(job: Job, lines: [Text]) {
  made = job.stages[job.stages.size - 1]
  expect lines.size == 2
  check_panel(job.sketch, lines[0], "Board: ", made)

  all = F64(job.sketch.length * job.stages[0].rows.sum() * job.stages[0].glued_thickness)
  board = made.length.size * made.width.size * F64(made.thickness)
  sawdust = job.stages.sum(stage => stage.sawdust)
  shown = blanks(lines[1], "Wood: #% board, #% offcuts, #% sawdust")
  check_percent(shown[0], board, all)
  check_percent(shown[1], all - board - sawdust, all)
  check_percent(shown[2], sawdust, all)
}

fn lumber_lines(sketch: Sketch, thickness: Int) -> List<Text> {
  var woods = List<Text>(), lines: List<Text> = ["Lumber:"]
  for strip in sketch.strips { woods.push_unique(strip.wood) }
  for wood in woods {
    own = sketch.strips.filter(strip => strip.wood == wood)
    width = own.sum(strip => strip.width + sketch.kerf) - sketch.kerf
    size = [sketch.length, width, thickness]
      .map(ticks => as_shown(sketch, ticks, rounds_up: true))
      .join(" x ")

    (cubes, name) = if sketch.is_in_inches { (144, "board feet") } else { (1_000_000, "liters") }
    above = i128(100 * sketch.length * width * thickness) * sketch.tick.above.pow(3)
    below = i128(cubes) * sketch.tick.below.pow(3)
    volume = (F64(Int((above + below - 1) / below)) / 100.0).to_fixed(2)
    lines.push("{wood} {counted(own.size, "strip")} {size} {unit(sketch)} {volume} {name}")
  }

  lines
}

pub fn check(job: Job, printed: Str) {
  var listed = sections(printed)
  if job.ending is :board and job.sketch.thickness is some(thickness) {
    expect listed.pop() == lumber_lines(job.sketch, thickness)
  }

  expect listed.size == job.stages.size + (if job.ending is :board { 1 } else { 0 })
  chosen = lying(job, printed)
  for stage, made in job.stages {
    var lines = copy listed[stage]
    if job.sketch.flatten_in(stage) is some(thickness) {
      before = as_shown(job.sketch, made.glued_thickness)
      expect lines.remove(lines.size - 2) == "Flatten: {before} to {measure(job.sketch, thickness)}"
    }

    known = if stage == 0 {
      slab_lines(job.sketch)
    } else {
      round_lines(job, stage, chosen[stage - 1])
    }

    has_joints = made.joints_kept() > 0
    expect lines.first_items(known.size) == known
    expect lines.size == known.size + (if has_joints { 2 } else { 1 })
    if has_joints {
      check_joints(job, chosen, stage, lines[known.size])
    } else {
      expect not lines.any(line => line.ends_with("(suggested)"))
    }

    check_panel(job.sketch, lines[lines.size - 1], "Panel: ", made)
  }

  if job.ending is :board { check_board(job, listed[listed.size - 1]) }
}

// How many lines of the plan come before a stage.
fn lines_before(sketch: Sketch, stage: Int) -> Int {
  plan_text(Sketch { ..sketch, rounds: sketch.rounds[..stage - 1] }).count("\n")
}

// Checks what's said about running out of wood, which is nothing if there's a board.
pub fn check_complaint(job: Job, complaint: Str) {
  if job.ending is :board {
    expect complaint == ""
    return
  }

  sketch = job.sketch
  stage = job.stages.size
  [line, reason] = blanks(complaint, "slice-flip-glue: line #: stage {stage} runs out of wood: #\n")
    else panic("there are two blanks")

  // A stage begins with its cut, and ends with its flatten and then its trim.
  trim = if stage == 0 { sketch.trim } else { sketch.rounds[stage - 1].trim }
  expect line.to_int() == match job.ending {
    :bad_trim(_, _) => lines_before(sketch, stage + 1)
    :too_thin(_) => lines_before(sketch, stage + 1) - (if trim is none { 0 } else { 1 })
    else => lines_before(sketch, stage) + 1
  }

  blade = measure(sketch, sketch.kerf)
  match job.ending {
    :too_few_slices(needed, fit, room) => {
      pattern = "it needs {counted(needed, "slice")}, but has room for {fit} in the # "
        + "{unit(sketch)} that can be sawn, with {blade} for each cut"
      check_size(sketch, blanks(reason, pattern)[0], room)
    }
    :too_thin(have) => {
      wanted = measure(sketch, sketch.flatten_in(stage) else panic("it's in the plan"))
      expect reason == "it's to be flattened to {wanted}, but is only {measure(sketch, have)} thick"
    }
    :bad_trim(length, width) => {
      wanted = trim else panic("only a trim in the plan can be refused")
      size = "{as_shown(sketch, wanted.length)} x {measure(sketch, wanted.width)}"
      check_sizes(sketch, reason, "the trim is {size}, but there's only ", length, width)
    }
    :no_overlap => expect reason.starts_with("nothing would be left of the glued slices")
    :board | :mistake => panic("the wood didn't run out")
  }
}
