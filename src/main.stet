import cli
import io
import system
import ./parser
import ./pictures { Picture }
import ./plan { Mistake }
import ./report
import ./workshop

const program = "slice-flip-glue"

// Follows a cutting board's plan through each round of sawing, flipping and gluing. It prints the
// cut list, and draws each stage and the finished board as SVG files in FOLDER.
data Options { plan: cli.File, folder: cli.File }

Options is cli.Cli { plan as "PLAN", folder as "FOLDER" }

fn complain(exit_code: u8, line: Int?, message: Str) -> u8 {
  place = if line is some(number) { "line {number}: " } else { "" }
  io.report(exit_code, "slice-flip-glue: {system.unquoted_line(place + message)}")
}

// An earlier run's pictures are removed first, so that none can pass for part of this plan.
// Runs take turns at the folder for the same reason.
fn replace_pictures(folder: Path, drawn: [Picture], plan_file: Path) {
  io.make_folders(folder)
  _lock = io.lock("{folder}/")
  earlier = io.list_names(folder).filter(name => pictures.is_picture_name(name))
  if earlier.any(name => io.is_same_file("{folder}/{name}", plan_file)) {
    fail Mistake { line: none, message: "a picture would replace the plan, so rename the plan" }
  }

  for name in earlier { io.remove("{folder}/{name}", durable: false) }
  for picture in drawn {
    io.save("{folder}/{picture.file_name}", picture.svg, durable: false)
  }
}

fn run(options: Options) -> u8 {
  // A plan that's refused leaves the folder alone, and has no cut list.
  claim before replace_pictures { workshop.follow returned _ }
  claim before io.write_stdout { workshop.follow returned _ }
  claim never uses files except [io.read_text, replace_pictures]

  plan = parser.parse(io.read_text(options.plan.path()))
  outcome = workshop.follow(plan)
  replace_pictures(options.folder.path(), pictures.draw(plan, outcome), options.plan.path())
  io.write_stdout(report.report(plan, outcome))
  shortage = outcome.shortage else return 0
  complain(1, shortage.line, report.shortage_message(plan, outcome.stages.size, shortage))
}

fn main() -> u8 {
  options = cli.read<Options>(program) catch e { return cli.report(e) }
  run(options) catch failure {
    match failure {
      Mistake(mistake) => complain(2, mistake.line, mistake.message)
      io.Error(error) => complain(3, none, "{error}")
    }
  }
}
