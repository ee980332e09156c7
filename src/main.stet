import cli
import io
import system
import ./folders { Refusal }
import ./parser
import ./pictures
import ./plan { Mistake }
import ./report
import ./workshop

const program = "slice-flip-glue"

// Follows a cutting board's plan through each round of sawing, flipping and gluing. It prints the
// cut list, and draws each stage and the finished board as SVG files in FOLDER.
data Options { plan: cli.File, folder: cli.File }

Options is cli.Cli { plan as "PLAN", folder as "FOLDER" }

fn complain(exit_code: u8, line: Int?, message: Str) -> u8 {
  place = if line is some(number) { "line {number}: " } else { "" }
  io.report(exit_code, "{system.unquoted_line(program)}: {system.unquoted_line(place + message)}")
}

fn run(options: Options) -> u8 {
  // A plan that's refused leaves the folder alone, and has no cut list.
  claim before folders.replace_pictures { workshop.follow returned _ }
  claim before io.write_stdout { workshop.follow returned _ }
  claim never uses files except [io.read_text, folders.replace_pictures]

  plan = parser.parse(io.read_text(options.plan.path()))
  outcome = workshop.follow(plan)
  folder = folders.path_of(options.folder)
  folders.replace_pictures(folder, pictures.draw(plan, outcome), options.plan.path())
  io.write_stdout(report.report(plan, outcome))
  shortage = outcome.shortage else return 0
  complain(1, shortage.line, report.shortage_message(plan, outcome.stages.size, shortage))
}

fn main() -> u8 {
  options = cli.read<Options>(program) catch e { return cli.report(e) }
  run(options) catch failure {
    match failure {
      Mistake(mistake) => complain(2, mistake.line, mistake.message)
      Refusal(refusal) => complain(2, none, refusal.message())
      io.Error(error) => complain(3, none, "{error}")
    }
  }
}
