// A picture of each stage, and one of the finished board.
import markup
import vectors { vec2 }
import unicode/wrapping
import ./panels { Panel }
import ./plan { Plan }
import ./report { SummaryLine }
import ./shapes
import ./svg { Bounds, View }
import ./workshop { Outcome, Sawing, Stage }

// In pixels. A stage's figures leave room on their left for the labels of the rows.
const figure_left = 230.0
const figure_room = vec2(700.0, 520.0)
const board_room = vec2(840.0, 720.0)
const first_line = 76.0
const line_height = 26.0

const caption_chars = 110

const blade_color = "#1f7ac2"  // No wood is blue.
const fade_color = "#d5d8db"
const fade_opacity = 0.7

pub data Picture { file_name: Text, svg: Text }

pub const board_file = "board.svg"

pub fn stage_file(number: Int) -> Text { "stage-{number}.svg" }

pub fn draw(plan: Plan, outcome: Outcome) -> List<Picture> {
  // Each finished stage has a picture, and nothing else does if the wood ran out.
  claim result.size >= outcome.stages.size
    and every number in 0..outcome.stages.size { result[number].file_name == "stage-{number}.svg" }
  claim if outcome.shortage is not none { result.size == outcome.stages.size }

  var pictures = List<Picture>()
  for number, stage in outcome.stages {
    pictures.push(Picture { file_name: stage_file(number), svg: draw_stage(plan, number, stage) })
  }

  if outcome.board() is some(board) {
    pictures.push(Picture { file_name: board_file, svg: draw_board(plan, board) })
  }

  pictures
}

// A stage's page, which is filled from the top down. Its figures share one scale.
type Sheet { scale: F64, parts: List<Html> = [], bottom: F64 = first_line }

fn Sheet.line(edit self, words: Str) {
  @parts.push(svg.text(words, vec2(30.0, @bottom), 15.0, :start))
  @bottom += line_height
}

fn Sheet.caption(edit self, words: Str) {
  for line in wrapping.at_spaces(words, F64(caption_chars), text => F64(text.char_count())) {
    @line(line)
  }
}

// Breaks a long list only after a comma, since part of an entry could be misread as the whole.
fn Sheet.list(edit self, summary: SummaryLine) {
  var line = "{summary.label}:"
  var chars = line.char_count()
  for at, entry in summary.entries {
    comma = if at + 1 < summary.entries.size { "," } else { "" }
    needed = entry.char_count() + comma.char_count()
    if chars + 1 + needed <= caption_chars {
      line.add(" {entry}{comma}")
      chars += 1 + needed
    } else {
      @line(line)
      line = "{entry}{comma}"
      chars = needed
    }
  }

  @line(line)
}

fn Sheet.figure(edit self, bounds: Bounds) -> View {
  view = bounds.view(vec2(figure_left, @bottom), @scale)
  @bottom += bounds.size().y * @scale + line_height
  view
}

fn draw_stage(plan: Plan, number: Int, stage: Stage) -> Text {
  var scale = Bounds.around(stage.glued.pieces).scale_to_fit(figure_room)
  if stage.sawing is some(sawing) {
    scale = min(scale, Bounds.around(sawing.panel.pieces).scale_to_fit(figure_room))
  }

  var sheet = Sheet { scale }
  sheet.caption(report.heading(plan, stage))
  if stage.sawing is some(sawing) {
    sheet.draw_sawing(plan, sawing)
    sheet.caption("Glue the slices in this order")
  }

  sheet.draw_glue_up(plan, stage)
  for line in report.summary(plan, stage) { sheet.list(line) }
  svg.page("Stage {number}", sheet.bottom, sheet.parts)
}

// The panel with its slices numbered, the blade's path marked, and what's left over faded.
fn Sheet.draw_sawing(edit self, plan: Plan, sawing: Sawing) {
  view = @figure(Bounds.around(sawing.panel.pieces))
  @parts.push(view.wood(sawing.panel.pieces, plan.woods))
  for portion in sawing.sawn.map {
    match portion.part {
      :kept => {}
      :cut => @parts.push(view.fill(portion.pieces, blade_color, 1.0))
      :scrap => @parts.push(view.fill(portion.pieces, fade_color, fade_opacity))
    }
  }

  outlines = sawing.sawn.map.filter(portion => portion.part is :kept)
  for number in sawing.sorting.offcuts {
    @parts.push(view.fill(outlines[number - 1].pieces, fade_color, fade_opacity))
  }

  radius = min(0.48 * F64(sawing.round.cut.width) * @scale, 11.0)
  for at, center in sawing.sawn.centers {
    @parts.push(svg.badge("{at + 1}", view.pixel(center), radius))
  }
}

// The rows with their labels, and what's trimmed away faded.
fn Sheet.draw_glue_up(edit self, plan: Plan, stage: Stage) {
  var top = @bottom
  view = @figure(Bounds.around(stage.glued.pieces))
  @parts.push(view.wood(stage.glued.pieces, plan.woods))
  for row, label in report.row_labels(plan, stage) {
    height = F64(stage.glued.row_widths[row]) * @scale
    at = vec2(figure_left - 10.0, top + height / 2.0)
    @parts.push(svg.text(label.join(" "), at, min(height, 13.0), :end))
    top += height
  }

  panel = stage.trimmed.panel
  kept = shapes.rectangle(panel.length, panel.width).moved(point => point + stage.trimmed.center)
  if not stage.trimmed.removed.is_empty() {
    @parts.push(view.fill(stage.trimmed.removed, fade_color, fade_opacity))
    @parts.push(
      "<path d='{view.trace(kept)}' fill='none' stroke='{blade_color}' stroke-width='2'/>\n"
    )
  }
}

fn draw_board(plan: Plan, board: Panel) -> Text {
  bounds = Bounds.around(board.pieces)
  scale = bounds.scale_to_fit(board_room)
  size = bounds.size().scale(scale)
  view = bounds.view(vec2((svg.page_width - size.x) / 2.0, first_line), scale)
  edge = view.trace(shapes.rectangle(board.length, board.width))
  shadow: Html = "<path d='{edge}' transform='translate(4 6)' fill-opacity='0.18'/>\n"
  title = "Board: {report.panel_size(plan, board)}"
  svg.page(title, first_line + size.y + 60.0, [shadow, view.wood(board.pieces, plan.woods)])
}
