// Follows a plan, a stage at a time. Stage 0 glues the strips, and each round is a stage after it.
import ./arranging { Arrangement }
import ./lengths { Length }
import ./panels { GlueUp, Panel, Trimmed, Waste }
import ./plan { Mistake, Plan, Round }
import ./saw { Stock }
import ./selection { Selection }
import ./slicing { Sawn }
import ./sorting { Sorting }

// Each stage ends by gluing rows together and trimming them to a rectangle.
pub data Stage { sawing: Sawing?, glued: GlueUp, trimmed: Trimmed }

pub data Sawing {
  round: Round,
  panel: Panel,
  sawn: Sawn,
  sorting: Sorting,
  arrangement: Arrangement,
}

// How the wood ran out, and at which line of the plan.
pub data Shortage { line: Int, lack: Lack }

pub type Lack =
  | slices(needed: Int, fit: Int, room: Size)
  | overlap  // Too little of the glue-up is solid to square its ends.

// If there's a shortage, it's in the stage that would have come next.
pub data Outcome { stages: List<Stage>, shortage: Shortage? }

pub fn Outcome.board(self) -> read Panel? {
  claim (result is none) == (@shortage is not none or @stages.is_empty())

  if @shortage is not none { return none }
  @stages.last()?.trimmed.panel
}

// Slices that weren't used count as scrap.
pub fn Stage.waste(self) -> Waste {
  sawing = @sawing else return @trimmed.waste
  unused = sawing.sorting.offcuts.sum(number => panels.area(sawing.sawn.slices[number - 1].pieces))
  @trimmed.waste.plus(sawing.sawn.waste).plus(Waste { scrap: unused })
}

pub fn follow(plan: Plan) -> Outcome {
  // No round is started once one has failed, and that failure is the one that's reported.
  claim before work_round { not work_round failed _ }
  claim if succeeds and result.shortage is some(shortage) {
    any work_round failed failure { failure is Shortage(found) and found == shortage }
  }

  claim if succeeds and result.shortage is none { work_round never failed _ }

  // The stages are those that were finished, which is all of them unless the wood ran out.
  claim if succeeds {
    (result.shortage is none) == (result.stages.size == plan.rounds.size + 1)
  }

  claim if succeeds {
    result.shortage is none or result.stages.size == work_round.calls.size
  }

  var stages: List<Stage> = [glue_strips(plan)]
  for round in plan.rounds {
    stage = work_round(
      stages[stages.size - 1].trimmed.panel,
      round,
      plan.kerf,
    ) catch Shortage(shortage) {
      return Outcome { stages, shortage }
    }

    stages.push(stage)
  }

  Outcome { stages, shortage: none }
}

fn glue_strips(plan: Plan) -> Stage {
  rows = plan.strips.map(strip => panels.strip_row(strip, plan.length))
  glued = panels.glue(rows, Stock { length: plan.length, is_rough: false })
  trimmed = glued.trim(plan.kerf, plan.length, glued.width) else panic("a slab fits itself")
  Stage { sawing: none, glued, trimmed }
}

fn saw_slices(panel: Panel, round: Round, kerf: Length) -> Sawn {
  stock = slicing.sawable(panel, round.cut)
  fit = stock.most_slices(kerf, round.cut.width)
  needed = round.count else max(fit, round.fewest_slices())
  slicing.slice(panel, round.cut, kerf, needed)
    else fail Shortage { line: round.line, lack: :slices(needed, fit, stock.length) }
}

fn sort_slices(round: Round, count: Size) -> Sorting {
  order = round.order else Selection { line: round.line, groups: [:all] }
  Sorting(count, order.numbers(count)) catch twice {
    fail Mistake { line: order.line, message: "slice {twice.slice} is used twice" }
  }
}

fn work_round(panel: Panel, round: Round, kerf: Length) -> Stage {
  // The slices that are glued are the ones that were sorted out for it, and the pins hold.
  claim if succeeds {
    result.sawing is some(sawing)
      and sawing.sorting.count == sawing.sawn.slices.size
      and sawing.arrangement.placements.map(placement => placement.slice) == sawing.sorting.used
      and arranging.obeys_pins(sawing.arrangement.placements, round)
  }

  sawn = saw_slices(panel, round, kerf)
  sorting = sort_slices(round, sawn.slices.size)
  arrangement = arranging.arrange(round, sawn, sorting.used)
  glued = panels.glue(arrangement.placements.map(placement => placement.row(sawn)), sawn.solid)
  length = glued.solid.largest_trim(kerf)
  if length < 1 { fail Shortage { line: round.line, lack: :overlap } }
  trimmed = glued.trim(kerf, length, glued.width) else panic("the largest trim fits")
  Stage { sawing: Sawing { round, panel, sawn, sorting, arrangement }, glued, trimmed }
}
