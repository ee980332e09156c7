// What it means for a stage to follow the plan. The claims in workshop.stet use these terms, and
// none of them is run.
import ./arranging { obeys_pins }
import ./panels { GlueUp, Panel, can_trim }
import ./plan { Plan, Round, Trim }
import ./saw { Stock, slices_fit }
import ./slicing { Sawn, sawable, solid_stretch }
import ./workshop { Stage }

// Whether the round saws this many slices from the stock: its own count, or else as many as fit.
pub spec fn is_slice_count(count: Int, stock: Stock, round: Round, kerf: Int) -> Bool {
  count >= 1 and slices_fit(stock, kerf, round.cut.width, count) and match round.count {
    some(asked) => count == asked
    none => round.names_within(count) and not slices_fit(stock, kerf, round.cut.width, count + 1)
  }
}

pub spec fn saws(sawn: Sawn, panel: Panel, round: Round, kerf: Int) -> Bool {
  is_slice_count(sawn.slices.size, sawable(panel, round.cut), round, kerf)
    and sawn.solid == solid_stretch(panel, round.cut)
    and every row in sawn.slices { row.width == round.cut.width }
}

// The slices to glue, from the top down, when `count` were sawn.
pub spec fn glue_order(round: Round, count: Int) -> [Int] {
  if round.order is some(order) { order.named(count) } else { range_list(1, count + 1) }
}

// Whether the panel can be cut from the glue-up, and is the size that was wanted or else the
// largest.
pub spec fn is_trimmed(panel: Panel, glued: GlueUp, wanted: Trim?, kerf: Int) -> Bool {
  can_trim(glued.solid, glued.width, kerf, panel.length, panel.width) and match wanted {
    some(size) => panel.length == size.length and panel.width == size.width
    none => panel.width == glued.width
      and panel.length == glued.solid.length - (if glued.solid.is_rough { 2 * kerf } else { 0 })
  }
}

pub spec fn glues_strips(stage: Stage, plan: Plan) -> Bool {
  stage.sawing is none
    and stage.glued.row_widths == plan.strips.map(strip => strip.width)
    and stage.glued.width == plan.strips.sum(strip => Int(strip.width))
    and stage.glued.solid == Stock { length: plan.length, is_rough: false }
    and is_trimmed(stage.trimmed.panel, stage.glued, plan.slab_trim, plan.kerf)
}

// Whether a stage sawed the panel as the round says, glued just the slices that it names, in its
// order and keeping to its pins, and trimmed them to its size.
pub spec fn carries_out(stage: Stage, panel: Panel, round: Round, kerf: Int) -> Bool {
  stage.sawing is some(sawing)
    and identical(sawing.round, round)
    and identical(sawing.panel, panel)
    and saws(sawing.sawn, panel, round, kerf)
    and sawing.sorting.count == sawing.sawn.slices.size
    and sawing.sorting.used == glue_order(round, sawing.sawn.slices.size)
    and sawing.arrangement.placements.map(placement => placement.slice) == sawing.sorting.used
    and obeys_pins(sawing.arrangement.placements, round)
    and stage.glued.width == sawing.sorting.used.size * round.cut.width
    and stage.glued.solid == sawing.sawn.solid
    and is_trimmed(stage.trimmed.panel, stage.glued, round.trim, kerf)
}

// Whether these are the plan's first stages, each working on the panel that the last one made.
pub spec fn follows(stages: [Stage], plan: Plan) -> Bool {
  stages.size <= plan.rounds.size + 1
    and (if stages.size > 0 { glues_strips(stages[0], plan) })
    and every at in 1..stages.size {
      carries_out(stages[at], stages[at - 1].trimmed.panel, plan.rounds[at - 1], plan.kerf)
    }
}
