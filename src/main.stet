import cli
import io
import system
import ./parser
import ./plan { Mistake }
import ./report
import ./workshop

const program = "slice-flip-glue"

// Follows a cutting board's plan through each round of sawing, flipping and gluing, and prints the
// cut list.
data Options { plan: cli.File }

Options is cli.Cli { plan as "PLAN" }

fn complain(exit_code: u8, line: Int?, message: Str) -> u8 {
  place = if line is some(number) { "line {number}: " } else { "" }
  io.report(exit_code, "slice-flip-glue: {system.unquoted_line(place + message)}")
}

fn run(options: Options) -> u8 {
  plan = parser.parse(io.read_text(options.plan.path()))
  outcome = workshop.follow(plan)
  io.write_stdout(report.report(plan, outcome))
  0
}

fn main() -> u8 {
  options = cli.read<Options>(program) catch e { return cli.report(e) }
  run(options) catch failure {
    match failure {
      Mistake(mistake) => complain(2, mistake.line, mistake.message)
      io.Error(error) => complain(3, none, "{error}")
    }
  }
}
