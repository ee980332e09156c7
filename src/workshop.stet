// Follows a plan, a stage at a time.
import ./panels { GlueUp, Trimmed }
import ./plan { Plan }
import ./saw { Stock }

// Each stage ends by gluing rows together and trimming them to a rectangle.
pub data Stage { glued: GlueUp, trimmed: Trimmed }

pub data Outcome { stages: List<Stage> }

pub fn Outcome.board(self) -> read panels.Panel { @stages[@stages.size - 1].trimmed.panel }

pub fn follow(plan: Plan) -> Outcome { Outcome { stages: [glue_strips(plan)] } }

fn glue_strips(plan: Plan) -> Stage {
  rows = plan.strips.map(strip => panels.strip_row(strip, plan.length))
  glued = panels.glue(rows, Stock { length: plan.length, is_rough: false })
  trimmed = glued.trim(plan.kerf, plan.length, glued.width) else panic("a slab fits itself")
  Stage { glued, trimmed }
}
