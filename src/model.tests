// A plain model of the shop, which has no polygons and shares no code with the program. It finds
// the wood at a point of the board by tracing that point back to its strip. Lengths are in whole
// ticks, which may be any fraction of the plan's unit, but are at least a millimeter.

// A point this near a joint could be on either side of it.
const doubt = 0.001

// As a fraction of an inch or a millimeter.
pub data Tick { above: Int, below: Int }

// A plan as the model holds it. sketches.tests makes random ones, and writes out their text.
pub data Sketch {
  is_in_inches: Bool,
  tick: Tick,
  kerf: Int,
  length: Int,
  spare: Int? = none,  // If there's one, the plan says "length auto" in place of the length.
  thickness: Int? = none,
  strips: List<SketchStrip>,
  flatten: Int? = none,
  trim: SketchTrim? = none,
  rounds: List<SketchRound> = [],
}

pub data SketchStrip { wood: Text, width: Int }
pub data SketchTrim { length: Int, width: Int }
pub data SketchPin { slices: List<Name>, way: Text }
pub data SketchSlide { slices: List<Name>, is_left: Bool, size: Int }

pub data SketchRound {
  width: Int,
  is_along: Bool,
  degrees: Int,
  into: Int? = none,
  is_on_end: Bool = false,
  order: List<Name> = [],  // Empty for all the slices.
  pins: List<SketchPin> = [],
  slides: List<SketchSlide> = [],
  flatten: Int? = none,
  trim: SketchTrim? = none,
}

// What a stage is flattened to, if it is.
pub fn Sketch.flatten_in(self, stage: Int) -> Int? {
  if stage == 0 { @flatten } else { @rounds[stage - 1].flatten }
}

pub type Name = range(Int, Int) | odd | even | all

pub const ways: List<Text> = ["as-cut", "flipped", "turned", "tumbled"]

// The slices that are named. A name always stands for at least one, even if that wasn't sawn.
fn named(names: [Name], sawn: Int) -> List<Int> {
  names.flat_map(name => match name {
    :range(from, to) => List.filled_by((to - from).abs() + 1, at => from + at * (to - from).sign())
    :odd => List.filled_by(max((sawn + 1) / 2, 1), at => 2 * at + 1)
    :even => List.filled_by(max(sawn / 2, 1), at => 2 * at + 2)
    :all => List.filled_by(max(sawn, 1), at => at + 1)
  })
}

fn SketchRound.highest_named(self) -> Int {
  slid = @slides.flat_map(slide => copy slide.slices)
  named(@order + @pins.flat_map(pin => copy pin.slices) + slid, 0).max() else 1
}

pub fn SketchPin.holds(self, slice: Int) -> Bool { named(@slices, slice).has(slice) }

// The different ways in which a slice is pinned.
pub fn SketchRound.pinned_ways(self, slice: Int) -> List<Text> {
  ways.filter(way => @pins.any(pin => pin.way == way and pin.holds(slice)))
}

// How far a slice ends up to the right.
pub fn SketchRound.slid(self, slice: Int) -> Int {
  own = @slides.filter(slide => named(slide.slices, slice).has(slice))
  own.sum(slide => if slide.is_left { -slide.size } else { slide.size })
}

// Slices are counted off one by one, until well past the last that the round names.
pub fn SketchRound.first_used_twice(self) -> Int? {
  slices = named(@order, @highest_named() + 9)
  for at, slice in slices {
    if slices[..at].has(slice) { return slice }
  }

  none
}

// Those that are glued come first, from the top down.
pub fn SketchRound.first_pinned_two_ways(self) -> Int? {
  slices = named(@order + [:all], @highest_named() + 9)
  slices.first_where(slice => @pinned_ways(slice).size > 1)
}

fn SketchRound.has_mistake(self) -> Bool {
  (@into is some(count) and @highest_named() > count)
    or @first_used_twice() is not none
    or @first_pinned_two_ways() is not none
}

pub fn Sketch.can_stand(self, at: Int) -> Bool {
  @thickness is not none
    and not @rounds[at].is_along
    and @rounds[..at].all(round => round.is_along)
    and @rounds[..=at].all(round => round.degrees == 0)
}

fn Sketch.has_mistake(self) -> Bool {
  for at, round in @rounds {
    if round.has_mistake() or (round.is_on_end and not @can_stand(at)) { return true }
  }

  false
}

// A finished stage. A point of its glue-up is measured from the top left of the solid stretch.
pub data Made {
  starts: List<F64> = [],  // where each slice that was sawn began, along the top edge at the saw
  slices: List<Int> = [],  // those that were glued, from the top down
  rows: List<Int>,         // their widths, or the strips'
  solid: F64,              // the length over which every row has its whole width
  spans: List<Span>,       // where each row has its own whole width
  length: Kept,
  width: Kept,
  glued_thickness: Int,
  thickness: Int,  // of its panel, which is a tick if the plan has none
  sawdust: F64,    // as a volume
}

pub data Span { left: F64, right: F64 }

// What a trim keeps in one direction, and how much of the rest the blade eats, on average.
pub data Kept { start: F64, size: F64, eaten: F64 }

pub type Ending =
  | board
  | mistake
  | too_few_slices(needed: Int, fit: Int, room: F64)
  | too_thin(have: Int)
  | no_overlap
  | bad_trim(most_length: F64, most_width: F64)

pub data Job { sketch: Sketch, stages: List<Made> = [], ending: Ending = :board }

// A panel as it's laid at the saw, with the cuts following each other from left to right.
pub fn Made.at_the_saw(self, round: SketchRound) -> (F64, F64) {
  if round.is_along { (@width.size, @length.size) } else { (@length.size, @width.size) }
}

// Where each slice starts along the top edge of the panel at the saw. It saws until the wood ends.
pub fn Made.slice_starts(self, round: SketchRound, kerf: Int) -> List<F64> {
  (reach, breadth) = @at_the_saw(round)
  angle = F64(round.degrees).to_radians()
  lean = breadth * angle.tan()  // how far a cut's top is to the right of its bottom
  blade = F64(kerf) / angle.cos()
  slice = F64(round.width) / angle.cos()
  limit = reach + min(lean, 0.0)
  margin = if round.degrees == 0 { 0.0 } else { blade }  // Only a straight cut may hang over.
  var starts = List<F64>(), x = max(lean, 0.0) + margin
  while x + slice + margin <= limit {
    starts.push(x)
    x += slice + blade
  }

  starts
}

// `teeth` is what has to come off the two ends together, which is nothing if they're square.
fn keep(have: F64, wanted: Int?, kerf: F64, teeth: F64) -> Kept? {
  spare = if wanted is some(size) { have - F64(size) } else { teeth }
  size = wanted.map(ticks => F64(ticks)) else have - teeth
  if spare < teeth { return none }
  Kept { start: spare / 2.0, size, eaten: min(spare, 2.0 * kerf) }
}

// Rows as they're laid for gluing. Slanted ones have a tooth of length `slant` at each end.
data Laid {
  rows: List<Int>,
  thickness: Int,
  solid: F64,
  slides: List<Int> = [],
  slant: F64? = none,
}

fn Sketch.glue(self, laid: Laid, flatten: Int?, trim: SketchTrim?) -> Made {
  rows = laid.rows
  slides = if laid.slides.is_empty() { rows.map(_ => 0) } else { laid.slides }
  farthest_right = slides.max() else panic("there's a row")
  spans = slides.map(slide => {
    left = F64(slide - farthest_right)
    Span { left, right: left + laid.solid }
  })

  solid = spans.map(span => span.right).min() else panic("there's a row")
  thickness = flatten else laid.thickness
  if thickness > laid.thickness { fail Ending.too_thin(laid.thickness) }
  kerf = F64(@kerf)
  teeth = if laid.slant is none { 0.0 } else { 2.0 * kerf }
  if solid <= teeth { fail Ending.no_overlap }
  height = F64(rows.sum())
  var length =
    keep(solid, trim?.length, kerf, teeth) else fail Ending.bad_trim(solid - teeth, height)
  width = keep(height, trim?.width, kerf, 0.0) else fail Ending.bad_trim(solid - teeth, height)

  // The blade eats as much of each row as sticks out into its path. Slid rows are equally wide.
  end = length.start + length.size
  bites = spans.map(span => min(length.start - span.left, kerf) + min(span.right - end, kerf))
  length.eaten = bites.sum() / F64(rows.size)
  sawdust = (laid.solid + (laid.slant else 0.0)) * height * F64(laid.thickness - thickness)
    + (length.eaten * height + width.eaten * length.size) * F64(thickness)
  Made { rows, solid, spans, length, width, glued_thickness: laid.thickness, thickness, sawdust }
}

fn Sketch.work(self, panel: Made, round: SketchRound) -> Made {
  (reach, breadth) = panel.at_the_saw(round)
  angle = F64(round.degrees).to_radians()
  room = max(reach - breadth * angle.tan().abs(), 0.0) * angle.cos()
  var starts = panel.slice_starts(round, @kerf)
  needed = round.into else round.highest_named()
  if needed > starts.size { fail Ending.too_few_slices(needed, starts.size, room) }
  if round.into is some(count) { starts.truncate(count) }

  slices = if round.order.is_empty() {
    named([:all], starts.size)
  } else {
    named(round.order, starts.size)
  }

  slant = F64(round.width) * angle.tan().abs()
  laid = Laid {
    rows: slices.map(_ => if round.is_on_end { panel.thickness } else { round.width }),
    thickness: if round.is_on_end { round.width } else { panel.thickness },
    solid: breadth / angle.cos() - slant,
    slides: slices.map(slice => round.slid(slice)),
    slant: if round.degrees == 0 { none } else { slant },
  }

  glued = @glue(laid, round.flatten, round.trim)
  left_over = reach - starts[starts.size - 1] - F64(round.width)
  last_cut = if round.degrees == 0 { min(left_over, F64(@kerf)) } else { F64(@kerf) }
  other_cuts = if round.degrees == 0 { starts.size - 1 } else { starts.size }
  cuts = (F64(other_cuts * @kerf) + last_cut) * breadth / angle.cos()
  sawdust = glued.sawdust + cuts * F64(panel.thickness)
  Made { ..glued, starts, slices, sawdust }
}

// The stages that get finished, and why there are no more.
pub fn Sketch.follow(self) -> Job {
  if @has_mistake() { return Job { sketch: self, ending: :mistake } }

  var stages = List<Made>()
  {
    rows = @strips.map(strip => strip.width)
    slab = Laid { rows, thickness: @thickness else 1, solid: F64(@length) }
    stages.push(@glue(slab, @flatten, @trim))
    for at, round in @rounds { stages.push(@work(stages[at], round)) }
  } catch ending {
    return Job { sketch: self, stages, ending }
  }

  Job { sketch: self, stages }
}

// Tries each length in turn, so a tick has to be a sixteenth of an inch or a millimeter.
pub fn Sketch.with_auto_length(self, spare: Int) -> Sketch {
  round = @rounds[0]
  count = round.into else panic("an automatic length needs a count")
  rows = @strips.map(strip => strip.width)
  var length = 1
  loop {
    slab = @glue(Laid { rows, thickness: 1, solid: F64(length) }, none, none) catch _ {
      panic("strips can always be glued")
    }

    if slab.slice_starts(round, @kerf).size >= count { break }
    length += 1
  }

  Sketch { ..self, length: length + spare, spare }
}

// To the right and down.
pub data Spot { x: F64, y: F64 }

// Where a spot of a stage's panel was in its glue-up.
pub fn Made.untrimmed(self, spot: Spot) -> Spot {
  Spot { x: spot.x + @length.start, y: spot.y + @width.start }
}

// The row of the glue-up that's at a height, or none if that's in doubt.
pub fn Made.row_at(self, y: F64) -> Int? {
  var top = 0.0
  for row, width in @rows {
    if top + doubt < y < top + F64(width) - doubt { return row }
    top += F64(width)
  }

  if not (-doubt <= y <= top + doubt) { panic("the spot is off the glue-up") }
  none
}

// Where a spot in a row of a stage's glue-up was in the panel that it was sawn from.
fn Job.unsawn(self, stage: Int, row: Int, way: Str, spot: Spot) -> Spot {
  made = @stages[stage]
  round = @sketch.rounds[stage - 1]
  width = F64(round.width)

  // From the middle of the slice.
  var right = spot.x - (made.spans[row].left + made.spans[row].right) / 2.0
  var down = spot.y - (F64(row) + 0.5) * F64(made.rows[row])
  if way is "turned" | "tumbled" { right = -right }
  if way is "turned" | "flipped" { down = -down }

  // A standing slice shows one of its sawn faces, and the other if it has been turned over.
  if round.is_on_end {
    down = (if way is "flipped" | "tumbled" { 1.0 } else { -1.0 }) * (width / 2.0 - inset)
  }

  // At the saw, the slice's right end was at the top.
  panel = @stages[stage - 1]
  angle = F64(round.degrees).to_radians()
  breadth = panel.at_the_saw(round).1
  start = made.starts[made.slices[row] - 1]
  middle = start + width / 2.0 / angle.cos() - breadth / 2.0 * angle.tan()
  x = middle + right * angle.sin() + down * angle.cos()
  y = breadth / 2.0 - right * angle.cos() + down * angle.sin()
  if round.is_along { Spot { x: panel.length.size - y, y: x } } else { Spot { x, y } }
}

// The wood at a spot of a stage's glue-up, or none if that's in doubt. `lying` has the word for how
// each row of each round lies.
pub fn Job.wood_at(self, lying: [List<Text>], stage: Int, spot: Spot) -> Text? {
  row = try @stages[stage].row_at(spot.y)
  if stage == 0 { return @sketch.strips[row].wood }
  before = @unsawn(stage, row, lying[stage - 1][row], spot)
  @wood_at(lying, stage - 1, @stages[stage - 1].untrimmed(before))
}

pub type Fate = slice(Int) | sawdust | scrap

// What a round makes of a spot of the panel that it saws.
pub fn Job.fate(self, stage: Int, spot: Spot) -> Fate {
  round = @sketch.rounds[stage - 1]
  length = @stages[stage - 1].length.size
  (x, y) = if round.is_along { (spot.y, length - spot.x) } else { (spot.x, spot.y) }
  angle = F64(round.degrees).to_radians()
  for at, start in @stages[stage].starts {
    depth = (x + y * angle.tan() - start) * angle.cos()  // square to the slice's first side
    if 0.0 <= depth <= F64(round.width) { return :slice(at + 1) }
    if -F64(@sketch.kerf) <= depth <= F64(round.width + @sketch.kerf) { return :sawdust }
  }

  :scrap
}

// A stretch of one wood, as far along a line as `start` and `end` say.
data Stretch { start: F64, end: F64, wood: Text }

fn Spot.toward(self, other: Spot, share: F64) -> Spot {
  Spot { x: @x + (other.x - @x) * share, y: @y + (other.y - @y) * share }
}

// The woods on a straight line across a stage's panel, in shares of the way from `from` to `to`.
fn Job.woods_along(self, lying: [List<Text>], stage: Int, from: Spot, to: Spot) -> List<Stretch> {
  made = @stages[stage]
  first = made.untrimmed(from)
  last = made.untrimmed(to)
  var stretches = List<Stretch>(), top = 0.0
  for row, width in made.rows {
    // A level line divides by zero here, and so is in a row either all the way or not at all.
    enters = (top - first.y) / (last.y - first.y)
    top += F64(width)
    leaves = (top - first.y) / (last.y - first.y)
    start = max(min(enters, leaves), 0.0)
    end = min(max(enters, leaves), 1.0)
    if start >= end { continue }
    if stage == 0 {
      stretches.push(Stretch { start, end, wood: @sketch.strips[row].wood })
      continue
    }

    way = lying[stage - 1][row]
    [entry, exit] = [start, end].map(share => @unsawn(stage, row, way, first.toward(last, share)))
      else panic("a line has two ends")

    for part in @woods_along(lying, stage - 1, entry, exit) {
      size = end - start
      stretches.push(Stretch {
        ..part,
        start: start + part.start * size,
        end: start + part.end * size,
      })
    }
  }

  stretches
}

// For each of the four ways, the woods that a row of a round's glue-up would have at a height,
// between the ends of its panel.
fn Job.woods_across(
  self,
  lying: [List<Text>],
  stage: Int,
  row: Int,
  y: F64,
) -> List<List<Stretch>> {
  kept = @stages[stage].length
  ways.map(way => {
    left = @unsawn(stage, row, way, Spot { x: kept.start, y })
    right = @unsawn(stage, row, way, Spot { x: kept.start + kept.size, y })
    @woods_along(lying, stage - 1, left, right)
  })
}

// The share of a joint that has the same wood on both sides, by the way of the slice above it and
// then by the way of the one below.
pub data Shares { by_ways: List<List<F64>> }

// A side is looked at this far into the wood, in case it lies on a glue line.
const inset = 1e-5

// Whether the panel has wood on both sides of the joint below a row.
fn Made.keeps_joint(self, row: Int) -> Bool {
  @width.start < F64(@rows[..=row].sum()) < @width.start + @width.size
}

pub fn Made.joints_kept(self) -> Int {
  List.filled_by(max(@slices.size - 1, 0), row => row).count(row => @keeps_joint(row))
}

// For each joint of a round's glue-up, from the top down. Nothing lines up in one that's not kept.
pub fn Job.joints(self, lying: [List<Text>], stage: Int) -> List<Shares> {
  rows = @stages[stage].rows
  List.filled_by(rows.size - 1, row => {
    if not @stages[stage].keeps_joint(row) {
      return Shares { by_ways: ways.map(_ => ways.map(_ => 0.0)) }
    }

    y = F64(rows[..=row].sum())
    bottoms = @woods_across(lying, stage, row, y - inset)
    tops = @woods_across(lying, stage, row + 1, y + inset)
    Shares { by_ways: bottoms.map(bottom => tops.map(top => share_alike(bottom, top))) }
  })
}

fn share_alike(above: [Stretch], below: [Stretch]) -> F64 {
  var share = 0.0
  for upper in above {
    for lower in below {
      overlap = min(upper.end, lower.end) - max(upper.start, lower.start)
      if overlap > 0.0 and upper.wood == lower.wood { share += overlap }
    }
  }

  share
}

// How many joints' worth of wood lines up, at best, if each row may lie in any of its `choices`.
pub fn most_lined_up(joints: [Shares], choices: [List<Text>]) -> F64 {
  // For each way of the latest row, the most that the joints above it can have.
  var best = choices[0].map(way => (way_number(way), 0.0))
  for row, joint in joints {
    best = choices[row + 1].map(way => {
      below = way_number(way)
      totals = best.map(((above, total)) => total + joint.by_ways[above][below])
      (below, totals.max() else panic("a row lies somehow"))
    })
  }

  best.map(choice => choice.1).max() else panic("a row lies somehow")
}

// The lower of two comes first: fewer and simpler flips, and then the topmost row that differs.
pub fn preference(lying: [Text]) -> (Int, List<Int>) {
  numbers = lying.map(way => way_number(way))
  (numbers.sum(number => [0, 10, 11, 12][number]), numbers)
}

data Attempt { lying: List<Text>, lined_up: F64 }

fn preferred(attempts: [Attempt], rounding: F64) -> Attempt {
  most = attempts.map(attempt => attempt.lined_up).max() else panic("a row lies somehow")
  tied = attempts.filter(attempt => attempt.lined_up >= most - rounding)
  tied.min_by(attempt => preference(attempt.lying)) else panic("the best is among them")
}

// Of the ways that line up the most, but for `rounding`, the one that comes first.
pub fn first_of_best(joints: [Shares], choices: [List<Text>], rounding: F64) -> List<Text> {
  var attempts = choices[0].map(way => Attempt { lying: [way], lined_up: 0.0 })
  for row, joint in joints {
    attempts = choices[row + 1].map(way => {
      longer = attempts.map(above => Attempt {
        lying: above.lying + [way],
        lined_up: above.lined_up + joint.by_ways[way_number(above.lying[row])][way_number(way)],
      })

      preferred(longer, rounding)
    })
  }

  preferred(attempts, rounding).lying
}

fn way_number(way: Str) -> Int {
  ways.find_where(word => word == way) else panic("it's a way")
}
