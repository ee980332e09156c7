// Follows a plan, a stage at a time. Stage 0 glues the strips, and each round is a stage after it.
import ./arranging { Arrangement }
import ./contradictions
import ./lengths { Length, Ruler }
import ./panels { GlueUp, Panel, PanelSize, Trimmed, Waste }
import ./plan { Flatten, Plan, Round, Trim }
import ./saw { Stock }
import ./selection { Selection }
import ./slicing { Sawn }
import ./sliding { Stagger }
import ./sorting { Sorting }
import ./stage_rules { carries_out, contradicts_itself, follows, glues_strips, next_runs_out }

// Each stage ends by gluing rows together, perhaps flattening them, and trimming them to a
// rectangle.
pub data Stage { sawing: Sawing?, glued: GlueUp, is_flattened: Bool, trimmed: Trimmed }

pub data Sawing {
  round: Round,
  panel: Panel,
  sawn: Sawn,
  sorting: Sorting,
  stagger: Stagger,
  arrangement: Arrangement,
}

// How the wood ran out, or what else stopped the plan, and at which line of the plan.
pub data Shortage { line: Int, lack: Lack }

pub type Lack =
  | slices(needed: Int, fit: Int, room: Size)
  | too_wide(rows: Size, row_width: Length)  // Standing rows are over a kilometer wide together.
  | thickness(wanted: Length, have: Length)
  | trim(wanted: Trim, most_length: Length, most_width: Length)
  | overlap  // Too little of the glue-up is solid to square its ends.

// If there's a shortage, it's in the stage that would have come next.
pub data Outcome { stages: List<Stage>, shortage: Shortage? }

pub fn Outcome.board(self) -> read Panel? {
  claim (result is none) == (@shortage is not none or @stages.is_empty())

  if @shortage is not none { return none }
  @stages.last()?.trimmed.panel
}

// By volume, as the area that it would cover in a layer that's this thick. Slices that weren't used
// count as scrap.
pub fn Stage.waste(self, layer: Length) -> Waste {
  depth = F64(@trimmed.panel.thickness) / F64(layer)
  var waste = @trimmed.waste.times(depth)
  if @is_flattened {
    shaved = F64(@glued.thickness - @trimmed.panel.thickness) / F64(layer)
    waste.sawdust += panels.area(@glued.pieces) * shaved
  }

  sawing = @sawing else return waste
  unused = sawing.sorting.offcuts.sum(number => panels.area(sawing.sawn.slices[number - 1].pieces))
  waste
    .plus(sawing.sawn.waste.times(F64(sawing.panel.thickness) / F64(layer)))
    .plus(Waste { scrap: unused * (F64(@glued.thickness) / F64(layer)) })
}

pub fn follow(plan: Plan) -> Outcome {
  // No stage is started once one has failed, and that failure is the one that's reported.
  claim before next_stage { next_stage never failed _ }
  claim if succeeds {
    if result.shortage is some(shortage) {
      result.stages.size == next_stage.calls.size - 1
        and any next_stage failed failure { failure == shortage }
    } else {
      result.stages.size == plan.rounds.size + 1 and next_stage never failed _
    }
  }

  // Each stage does what the plan says, to the panel that the stage before it made.
  claim if succeeds { follows(result.stages, plan) }
  claim before panels.divide(_, _, layout) { layout.kerf == plan.kerf }

  // It stops early only if the wood has really run out, or standing rows are too wide.
  claim if succeeds and result.shortage is not none { next_runs_out(result.stages, plan) }

  // A plan is refused exactly when one of its rounds contradicts itself, however far the wood
  // lasts.
  claim fails == any round in plan.rounds { contradicts_itself(round) }

  for round in plan.rounds { contradictions.check(round) }

  var stages = List<Stage>()
  while stages.size <= plan.rounds.size {
    // Every stage so far kept to the plan. Without this step, the proof needs the longer search.
    invariant follows(stages, plan)

    stage = next_stage(plan, stages) catch Shortage(shortage) {
      return Outcome { stages, shortage }
    }

    stages.push(stage)
  }

  Outcome { stages, shortage: none }
}

fn next_stage(plan: Plan, done: [Stage]) -> Stage {
  proved require every round in plan.rounds { not contradicts_itself(round) }
  claim if fails { next_runs_out(done, plan) }
  claim if succeeds {
    match done.last() {
      none => glues_strips(result, plan)
      some(last) =>
        carries_out(result, last.trimmed.panel, plan.rounds[done.size - 1], plan.kerf, plan.ruler)
    }
  }

  previous = done.last() else return glue_strips(plan)
  work_round(previous.trimmed.panel, plan.rounds[done.size - 1], plan.kerf, plan.ruler)
}

fn glue_strips(plan: Plan) -> Stage {
  claim if succeeds { glues_strips(result, plan) } else { stage_rules.strips_run_out(plan) }

  rows = plan.strips.map(strip => panels.strip_row(strip, plan.length))
  glued = panels.glue(rows, Stock { length: plan.length, is_rough: false }, plan.strip_thickness())
  thickness = panel_thickness(glued.thickness, plan.slab_sizing.flatten)
  size = panel_size(glued.solid, glued.width, plan.slab_sizing.trim, plan.kerf)
  trimmed = trim(glued, size, thickness, plan.kerf)
  Stage { sawing: none, glued, is_flattened: plan.slab_sizing.flatten is not none, trimmed }
}

// What a glue-up will be flattened to.
fn panel_thickness(have: Length, wanted: Flatten?) -> Length {
  claim fails == stage_rules.is_too_thin(have, wanted)

  flatten = wanted else return have
  if flatten.thickness > have {
    fail Shortage { line: flatten.line, lack: :thickness(flatten.thickness, have) }
  }

  flatten.thickness
}

// What a glue-up will be trimmed to, if its rows are `across` wide together.
fn panel_size(solid: Stock, across: Length, wanted: Trim?, kerf: Length) -> PanelSize {
  claim if fails { not stage_rules.has_room(solid, across, 0, wanted, kerf) }

  longest = solid.largest_trim(kerf)
  size = wanted else return PanelSize { length: longest, width: across }
  if size.length > longest or size.width > across {
    fail Shortage { line: size.line, lack: :trim(size, longest, across) }
  }

  PanelSize { length: size.length, width: size.width }
}

fn trim(glued: GlueUp, size: PanelSize, thickness: Length, kerf: Length) -> Trimmed {
  glued.trim(kerf, size.length, size.width, thickness) else panic("the size was checked")
}

fn saw_slices(panel: Panel, round: Round, kerf: Length) -> Sawn {
  claim if succeeds { stage_rules.saws(result, panel, round, kerf) }
  claim every count: Size {
    if stage_rules.is_slice_count(count, slicing.sawable(panel, round.cut), round, kerf) {
      succeeds and result.slices.size == count
    }
  }

  stock = slicing.sawable(panel, round.cut)
  fit = stock.most_slices(kerf, round.cut.width)
  needed = round.count else max(fit, round.fewest_slices())
  slicing.slice(panel, round.cut, kerf, needed)
    else fail Shortage { line: round.line, lack: :slices(needed, fit, stock.length) }
}

fn sort_slices(round: Round, count: Size) -> Sorting {
  claim result.count == count and result.used == stage_rules.glue_order(round, count)

  order = round.order else Selection { line: round.line, groups: [:all] }
  Sorting(count, order.numbers(count)) catch _ { panic("the order was checked") }
}

// How wide the rows are together. Only standing them on end can make that more than was sawn.
fn glued_width(round: Round, rows: Size, row_width: Length, ruler: Ruler) -> Length {
  if round.cut.is_on_end and i128(rows) * row_width > ruler.longest() {
    fail Shortage { line: round.line, lack: :too_wide(rows, row_width) }
  }

  rows * row_width
}

// The stretch where all the slid rows are solid, which has to leave a panel once it's squared.
fn glued_overlap(round: Round, stagger: Stagger, row: Stock, kerf: Length) -> Stock {
  solid = stagger.overlap(row)
  if solid.largest_trim(kerf) < 1 { fail Shortage { line: round.line, lack: :overlap } }
  solid
}

fn glue_slices(sawn: Sawn, arrangement: Arrangement, stagger: Stagger, solid: Stock) -> GlueUp {
  proved require every slice in sawn.slices { slice.width == sawn.row_width }
  claim result.width == arrangement.placements.size * sawn.row_width
  claim result.solid == solid
    and result.spread == stagger.spread()
    and result.thickness == sawn.thickness

  placements = arrangement.placements
  rows = List.filled_by(placements.size, at => placements[at].row(sawn, stagger, at))
  prove every row in rows { row.width == sawn.row_width }
  panels.glue(rows, solid, sawn.thickness, Size(stagger.spread()))
}

fn work_round(panel: Panel, round: Round, kerf: Length, ruler: Ruler) -> Stage {
  proved require not contradicts_itself(round)
  claim if succeeds { carries_out(result, panel, round, kerf, ruler) }
  claim if fails { stage_rules.runs_out(panel, round, kerf, ruler) }

  claim if succeeds and result.sawing is some(sawing) {
    made = result.trimmed.panel
    arranging.judges_kept_wood(
      sawing.arrangement,
      stage_rules.row_width(panel, round),
      made.length,
      made.width,
    )
  }

  // No row is slid so far that it leaves a notch in the panel.
  claim if succeeds and result.sawing is some(sawing) {
    stage_rules.leaves_no_gap(sawing.stagger, sawing.sawn.solid, result.trimmed.panel.length, kerf)
  }

  // The stage keeps the flips that were chosen for its own slices, pins, slides and panel.
  claim if succeeds and result.sawing is some(sawing) {
    any arranging.arrange(asked, slices, _, slid, kept, _) returned chosen {
      identical(asked, round)
        and identical(slices, sawing.sawn)
        and slid == sawing.stagger
        and sawing.arrangement == chosen
        and kept.length == result.trimmed.panel.length
        and kept.width == result.trimmed.panel.width
    }
  }

  // The woodworker is told only of the first shortage, so the order of these steps is a rule, which
  // NOTES.md gives: the slices, the width, the thickness, the overlap and then the trim.
  sawn = saw_slices(panel, round, kerf)
  sorting = sort_slices(round, sawn.slices.size)
  stagger = Stagger(round.slides, sawn.slices.size, sorting.used)
  across = glued_width(round, sorting.used.size, sawn.row_width, ruler)
  thickness = panel_thickness(sawn.thickness, round.sizing.flatten)
  solid = glued_overlap(round, stagger, sawn.solid, kerf)
  size = panel_size(solid, across, round.sizing.trim, kerf)

  // There's enough wood, so nothing fails from here on.
  arrangement = arranging.arrange(round, sawn, sorting.used, stagger, size, ruler)
  glued = glue_slices(sawn, arrangement, stagger, solid)
  trimmed = trim(glued, size, thickness, kerf)
  sawing = Sawing { round, panel, sawn, sorting, stagger, arrangement }
  Stage { sawing, glued, is_flattened: round.sizing.flatten is not none, trimmed }
}
