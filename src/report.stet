// The cut list that's printed.
import unicode
import ./panels { Panel }
import ./plan { Plan }
import ./workshop { Outcome, Stage }

pub fn report(plan: Plan, outcome: Outcome) -> Text {
  var sections = outcome.stages.map(stage => stage_section(plan, stage))
  sections.push(board_section(plan, outcome.board()))
  sections.join("\n")
}

fn indented_table(rows: [List<Text>]) -> Text {
  unicode.format_table(rows, []).lines().map(line => "  {line}\n").join("")
}

pub fn panel_size(plan: Plan, panel: Panel) -> Text {
  plan.unit.show_size(panel.length, panel.width)
}

pub fn strips_heading(plan: Plan) -> Text {
  "Glue {plan.strips.size.with_noun("strip")}, each {plan.unit.show(plan.length)} long"
}

// The words for each row of a stage's glue-up, from the top down.
pub fn row_labels(plan: Plan) -> List<List<Text>> {
  plan.strips.map(strip => [plan.woods[strip.wood].name, plan.unit.show(strip.width)])
}

fn stage_section(plan: Plan, stage: Stage) -> Text {
  "Stage 0: {strips_heading(plan)}\n"
    + indented_table(row_labels(plan))
    + "  Panel: {panel_size(plan, stage.trimmed.panel)}\n"
}

fn board_section(plan: Plan, board: Panel) -> Text { "Board: {panel_size(plan, board)}\n" }
