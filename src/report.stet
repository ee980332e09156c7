// The cut list that's printed, and the words that the pictures share with it.
import unicode
import ./arranging { Arrangement, Placement }
import ./lengths { Length, Ruler }
import ./lumber
import ./panels { Panel }
import ./plan { Plan, Round }
import ./selection { Number }
import ./stage_rules { glue_order }
import ./workshop { Outcome, Sawing, Shortage, Stage }

pub fn report(plan: Plan, outcome: Outcome) -> Text {
  var sections = List<Text>()
  for number, stage in outcome.stages { sections.push(stage_section(plan, number, stage)) }
  if outcome.board() is some(board) {
    sections.push(board_section(plan, outcome, board))
    if plan.thickness is some(thickness) { sections.push(lumber_section(plan, thickness)) }
  }

  sections.join("\n")
}

pub fn shortage_message(plan: Plan, stage: Int, shortage: Shortage) -> Text {
  ruler = plan.ruler
  runs_out = "stage {stage} runs out of wood"
  match shortage.lack {
    :slices(needed, fit, room) => {
      "{runs_out}: it needs {needed.with_noun("slice")}, but has room for {fit} "
        + "in the {ruler.show(room)} that can be sawn, with {ruler.show(plan.kerf)} for each cut"
    }
    :too_wide(rows, row_width) => {
      "stage {stage} is too wide: its {rows} standing rows of {ruler.show(row_width)} "
        + "add up to over a kilometer"
    }
    :thickness(wanted, have) => {
      "{runs_out}: it's to be flattened to {ruler.show(wanted)}, "
        + "but is only {ruler.show(have)} thick"
    }
    :trim(wanted, length, width) => {
      "{runs_out}: the trim is {ruler.show_size(wanted.length, wanted.width)}, "
        + "but there's only {ruler.show_size(length, width)}"
    }
    :overlap => {
      "{runs_out}: nothing would be left of the glued slices once their ends were squared"
    }
  }
}

fn indented_table(rows: [List<Text>]) -> Text {
  unicode.format_table(rows, []).lines().map(line => "  {line}\n").join("")
}

pub fn panel_size(plan: Plan, panel: Panel) -> Text {
  if plan.thickness is none { return plan.ruler.show_size(panel.length, panel.width) }
  "{plan.ruler.number(panel.length)} x {plan.ruler.show_size(panel.width, panel.thickness)}"
}

pub fn heading(plan: Plan, stage: Stage) -> Text {
  sawing = stage.sawing
    else return "Glue {plan.strips.size.with_noun("strip")}, each {plan.ruler.show(plan.length)} long"

  cut = sawing.round.cut
  angle = if cut.angle == 0.0 { "" } else { " at {cut.angle.without_exponent()} degrees" }
  standing = if cut.is_on_end { ", and stand them on end" } else { "" }
  "Saw {sawing.sawn.slices.size.with_noun("slice")}, each {plan.ruler.show(cut.width)} wide, "
    + "{cut.direction.name} the panel{angle}{standing}"
}

// Whether a row's words name its slice, the way that it lies, and who chose that.
spec fn describes(label: [Text], placement: Placement) -> Bool {
  label.size >= 2
    and label[0] == "slice {placement.slice}"
    and label[1] == placement.flip.word
    and if placement.is_pinned {
      label.size == 3 and label[2] == "(pinned)"
    } else if placement.flip is :as_cut {
      label.size == 2
    } else {
      label.size == 3 and label[2] == "(suggested)"
    }
}

// Whether the rows name the slices in the round's order, and give each pinned one the pin's word.
spec fn keeps_to(labels: [List<Text>], round: Round, sawn: Int) -> Bool {
  order = glue_order(round, sawn)
  labels.size == order.size and every row, label in labels {
    label.size >= 2 and label[0] == "slice {order[row]}" and every pin in round.pins {
      if pin.slices.named(sawn).has(order[row]) { label[1] == pin.flip.word }
    }
  }
}

// The woodworker follows the words, so they have to keep to his order and his pins.
pub proof fn words_keep_to_the_plan(plan: Plan, number: Int) {
  claim if workshop.follow(plan) returns outcome and 1 <= number < outcome.stages.size {
    stage = outcome.stages[number]
    stage.sawing is some(sawing)
      and keeps_to(row_labels(plan, stage), plan.rounds[number - 1], sawing.sawn.slices.size)
  }
}

// The words for each row of a stage's glue-up, from the top down.
pub fn row_labels(plan: Plan, stage: Stage) -> List<List<Text>> {
  claim if stage.sawing is some(sawing) {
    placements = sawing.arrangement.placements
    result.size == placements.size
      and every row, label in result { describes(label, placements[row]) }
  }

  match stage.sawing {
    none => plan.strips.map(strip => [plan.woods[strip.wood].name, plan.ruler.show(strip.width)])
    some(sawing) => slice_labels(sawing)
  }
}

fn slice_labels(sawing: Sawing) -> List<List<Text>> {
  sawing.arrangement.placements.map(placement => {
    var label: List<Text> = ["slice {placement.slice}", placement.flip.word]
    if placement.is_pinned { label.push("(pinned)") }
    if placement.is_suggested() { label.push("(suggested)") }
    label
  })
}

// Such as "Offcuts: slice 2, slice 3", which has two entries.
pub data SummaryLine { label: Str, entries: List<Text> }

fn SummaryLine.joined(self) -> Text { "{@label}: {@entries.join(", ")}" }

// What there is to say of a stage after its rows.
pub fn summary(plan: Plan, stage: Stage) -> List<SummaryLine> {
  var lines = List<SummaryLine>()
  if stage.sawing is some(sawing) { lines.append(sawing_summary(plan.ruler, sawing)) }

  panel = stage.trimmed.panel
  if stage.is_flattened {
    change = "{plan.ruler.number(stage.glued.thickness)} to {plan.ruler.show(panel.thickness)}"
    lines.push(SummaryLine { label: "Flatten", entries: [change] })
  }

  lines.push(SummaryLine { label: "Panel", entries: [panel_size(plan, panel)] })
  lines
}

// A line that has no entries is left out.
fn sawing_summary(ruler: Ruler, sawing: Sawing) -> List<SummaryLine> {
  slides = slide_entries(ruler, sawing.sorting.used, sawing.stagger.slides)
  offcuts: List<Text> = sawing.sorting.offcuts.map(number => "slice {number}")
  var lines: List<SummaryLine> = [
    SummaryLine { label: "Slide", entries: slides },
    SummaryLine { label: "Offcuts", entries: offcuts },
    SummaryLine { label: "Joints", entries: joint_entries(sawing.arrangement) },
  ]

  lines.retain(line => not line.entries.is_empty())
  lines
}

// For each row that's slid, from the top down.
fn slide_entries(ruler: Ruler, used: [Number], slides: [i128]) -> List<Text> {
  var entries = List<Text>()
  for row, distance in slides {
    if distance == 0 { continue }
    side = if distance < 0 { "left" } else { "right" }
    entries.push("slice {used[row]} {side} {ruler.show(distance.abs())}")
  }

  entries
}

// There's one for all the joints together, if any is kept.
fn joint_entries(arrangement: Arrangement) -> List<Text> {
  if arrangement.joint_length == 0 { return [] }
  whole = F64(arrangement.joint_length)
  share = "{percent(F64(arrangement.matched), whole)} lined up"
  if not arrangement.placements.any(placement => placement.is_suggested()) { return [share] }
  ["{share}, or {percent(F64(arrangement.matched_unaided), whole)} without the suggested flips"]
}

fn stage_section(plan: Plan, number: Int, stage: Stage) -> Text {
  "Stage {number}: {heading(plan, stage)}\n"
    + indented_table(row_labels(plan, stage))
    + summary(plan, stage).map(line => "  {line.joined()}\n").join("")
}

fn percent(part: F64, whole: F64) -> Text { "{(100.0 * part / whole).to_fixed(1)}%" }

fn board_section(plan: Plan, outcome: Outcome, board: Panel) -> Text {
  // Each volume is the area that it would cover if it were as thick as the strips.
  layer = plan.strip_thickness()
  all = panels.area(outcome.stages[0].glued.pieces)
  kept = panels.area(board.pieces) * (F64(board.thickness) / F64(layer))
  sawdust = outcome.stages.sum(stage => stage.waste(layer).sawdust)
  scrap = outcome.stages.sum(stage => stage.waste(layer).scrap)
  "Board: {panel_size(plan, board)}\n"
    + "Wood: {percent(kept, all)} board, {percent(scrap, all)} offcuts, "
    + "{percent(sawdust, all)} sawdust\n"
}

fn lumber_section(plan: Plan, thickness: Length) -> Text {
  planks = lumber.planks(plan.strips, plan.length, thickness, plan.kerf)
  rows: List<List<Text>> = planks.map(plank => [
    plan.woods[plank.wood].name,
    plank.strips.with_noun("strip"),
    plank.show_size(plan.ruler),
    plank.show_volume(plan.ruler),
  ])

  "Lumber:\n" + indented_table(rows)
}
