// What it means for a stage to follow the plan. The claims in workshop.stet use these terms, and
// none of them is run.
import ./arranging { is_torn, obeys_pins }
import ./lengths { Length, Ruler }
import ./panels { GlueUp, Panel, can_trim }
import ./plan { Flatten, Plan, Round, Sizing, Trim }
import ./saw { Stock, slices_fit }
import ./selection { Number, Selection }
import ./slicing { Sawn, sawable, solid_stretch }
import ./sliding { Stagger, slid }
import ./workshop { Stage }

// Whether the round saws this many slices from the stock: its own count, or else as many as fit.
pub spec fn is_slice_count(count: Int, stock: Stock, round: Round, kerf: Int) -> Bool {
  count >= 1 and slices_fit(stock, kerf, round.cut.width, count) and match round.count {
    some(asked) => count == asked
    none => round.names_within(count) and not slices_fit(stock, kerf, round.cut.width, count + 1)
  }
}

// Standing a slice on end swaps its width and its thickness.
pub spec fn row_width(panel: Panel, round: Round) -> Int {
  if round.cut.is_on_end { panel.thickness } else { round.cut.width }
}

spec fn row_thickness(panel: Panel, round: Round) -> Int {
  if round.cut.is_on_end { round.cut.width } else { panel.thickness }
}

spec fn stands_too_wide(round: Round, across: Int, ruler: Ruler) -> Bool {
  round.cut.is_on_end and ruler.is_over_a_kilometer(across)
}

pub spec fn saws(sawn: Sawn, panel: Panel, round: Round, kerf: Int) -> Bool {
  is_slice_count(sawn.slices.size, sawable(panel, round.cut), round, kerf)
    and sawn.solid == solid_stretch(panel, round.cut)
    and sawn.row_width == row_width(panel, round)
    and sawn.thickness == row_thickness(panel, round)
    and every row in sawn.slices { row.width == row_width(panel, round) }
}

// The slices to glue, from the top down, when `count` were sawn.
pub spec fn glue_order(round: Round, count: Int) -> [Int] {
  if round.order is some(order) { order.named(count) } else { range_list(1, count + 1) }
}

// How far the round slides each row to the right, from the top down.
pub spec fn row_slides(round: Round, count: Int) -> [Int] {
  glue_order(round, count).map(slice => slid(slice, round.slides, count))
}

// From the row that lies farthest left to the one that lies farthest right.
spec fn spread_of(stagger: Stagger) -> Int { stagger.rightmost - stagger.leftmost }

// Whether the panel can be cut from the glue-up, and is the size that was wanted or else the
// largest.
pub spec fn is_trimmed(panel: Panel, glued: GlueUp, wanted: Trim?, kerf: Int) -> Bool {
  can_trim(glued.solid, glued.width, kerf, panel.length, panel.width) and match wanted {
    some(size) => panel.length == size.length and panel.width == size.width
    none => panel.width == glued.width
      and panel.length == glued.solid.length - (if glued.solid.is_rough { 2 * kerf } else { 0 })
  }
}

// Whether the stage's panel is as thick as was wanted, or else as its glue-up, and no thicker than
// that glue-up.
spec fn flattens(stage: Stage, wanted: Flatten?) -> Bool {
  stage.is_flattened == (wanted is not none)
    and stage.trimmed.panel.thickness == (wanted?.thickness else stage.glued.thickness)
    and stage.trimmed.panel.thickness <= stage.glued.thickness
}

spec fn is_sized(stage: Stage, sizing: Sizing, kerf: Int) -> Bool {
  flattens(stage, sizing.flatten)
    and is_trimmed(stage.trimmed.panel, stage.glued, sizing.trim, kerf)
}

pub spec fn glues_strips(stage: Stage, plan: Plan) -> Bool {
  stage.sawing is none
    and stage.glued.row_widths == plan.strips.map(strip => strip.width)
    and stage.glued.width == plan.strips.sum(strip => Int(strip.width))
    and stage.glued.thickness == (plan.thickness else 1)
    and stage.glued.solid == Stock { length: plan.length, is_rough: false }
    and stage.glued.spread == 0
    and is_sized(stage, plan.slab_sizing, plan.kerf)
}

// Whether a stage sawed the panel as the round says, glued just the slices that it names, in its
// order and keeping to its pins and its slides, and flattened and trimmed them to its size.
pub spec fn carries_out(stage: Stage, panel: Panel, round: Round, kerf: Int, ruler: Ruler) -> Bool {
  stage.sawing is some(sawing)
    and identical(sawing.round, round)
    and identical(sawing.panel, panel)
    and saws(sawing.sawn, panel, round, kerf)
    and sawing.sorting.count == sawing.sawn.slices.size
    and sawing.sorting.used == glue_order(round, sawing.sawn.slices.size)
    and sawing.arrangement.placements.map(placement => placement.slice) == sawing.sorting.used
    and obeys_pins(sawing.arrangement.placements, round)
    and stage.glued.width == sawing.sorting.used.size * row_width(panel, round)
    and not stands_too_wide(round, stage.glued.width, ruler)
    and stage.glued.thickness == row_thickness(panel, round)
    and sawing.stagger.slides == row_slides(round, sawing.sawn.slices.size)
    and stage.glued.solid.is_rough == sawing.sawn.solid.is_rough
    and stage.glued.solid.length == sawing.sawn.solid.length - spread_of(sawing.stagger)
    and stage.glued.spread == spread_of(sawing.stagger)
    and is_sized(stage, round.sizing, kerf)
}

// Whether each row, where it was slid to, is solid from end to end of a panel that's halfway
// between the farthest rows, and for a blade width more if its ends are slanted. Distances are
// doubled here.
pub spec fn leaves_no_gap(stagger: Stagger, row: Stock, length: Int, kerf: Int) -> Bool {
  middle = stagger.leftmost + stagger.rightmost
  reach = length + if row.is_rough { 2 * kerf } else { 0 }
  every slide in stagger.slides {
    2 * slide - row.length <= middle - reach and middle + reach <= 2 * slide + row.length
  }
}

// Whether these are the plan's first stages, each working on the panel that the last one made.
pub spec fn follows(stages: [Stage], plan: Plan) -> Bool {
  stages.size <= plan.rounds.size + 1
    and (if stages.size > 0 { glues_strips(stages[0], plan) })
    and every at in 1..stages.size {
      carries_out(
        stages[at],
        stages[at - 1].trimmed.panel,
        plan.rounds[at - 1],
        plan.kerf,
        plan.ruler,
      )
    }
}

// Whether rows that are `across` wide together can be trimmed to the size that's wanted, or else to
// any length at all. Each is solid over `solid`, and their slides have this `spread`.
pub spec fn has_room(solid: Stock, across: Int, spread: Int, wanted: Trim?, kerf: Int) -> Bool {
  match wanted {
    some(size) => can_trim(solid, across, kerf, size.length + spread, size.width)
    none => any length: Length { can_trim(solid, across, kerf, length + spread, across) }
  }
}

pub spec fn is_too_thin(have: Int, wanted: Flatten?) -> Bool {
  wanted is some(flatten) and flatten.thickness > have
}

// Whether there's no way to saw the round's slices from the panel, and to flatten and trim them
// once they're slid and glued.
pub spec fn runs_out(panel: Panel, round: Round, kerf: Int, ruler: Ruler) -> Bool {
  every count: Size {
    if is_slice_count(count, sawable(panel, round.cut), round, kerf) {
      across = glue_order(round, count).size * row_width(panel, round)
      stands_too_wide(round, across, ruler)
        or is_too_thin(row_thickness(panel, round), round.sizing.flatten)
        or every stagger: Stagger {
          if stagger.slides == row_slides(round, count) {
            not has_room(
              solid_stretch(panel, round.cut),
              across,
              spread_of(stagger),
              round.sizing.trim,
              kerf,
            )
          }
        }
    }
  }
}

pub spec fn strips_run_out(plan: Plan) -> Bool {
  across = plan.strips.sum(strip => Int(strip.width))
  is_too_thin(plan.thickness else 1, plan.slab_sizing.flatten)
    or not has_room(
      Stock { length: plan.length, is_rough: false },
      across,
      0,
      plan.slab_sizing.trim,
      plan.kerf,
    )
}

// Whether there's too little wood for the stage that comes after these.
pub spec fn next_runs_out(done: [Stage], plan: Plan) -> Bool {
  match done.last() {
    none => strips_run_out(plan)
    some(last) => done.size <= plan.rounds.size
      and runs_out(last.trimmed.panel, plan.rounds[done.size - 1], plan.kerf, plan.ruler)
  }
}

pub spec fn is_used_twice(slice: Number, order: Selection) -> Bool {
  order.groups.count(group => group.has(slice)) > 1
}

// Whether the round names a slice twice in its order, or pins one in two ways.
pub spec fn contradicts_itself(round: Round) -> Bool {
  any slice: Number {
    (round.order is some(order) and is_used_twice(slice, order)) or is_torn(slice, round.pins)
  }
}
