import cli
import file_details
import io
import system
import ./parser
import ./pictures { Picture }
import ./plan { Mistake }
import ./report
import ./svg
import ./workshop

const program = "slice-flip-glue"

// Follows a cutting board's plan through each round of sawing, flipping and gluing. It prints the
// cut list, and draws each stage and the finished board as SVG files in FOLDER.
data Options { plan: cli.File, folder: cli.File }

Options is cli.Cli { plan as "PLAN", folder as "FOLDER" }

// No name can be added to a Path that ends in "/.", but one can if a slash follows that.
fn Options.folder_path(self) -> Path {
  written = @folder.setting()
  if not written.ends_with("/.") { return @folder.path() }
  closed: system.Setting = "{written}/"
  "{closed}"
}

fn complain(exit_code: u8, line: Int?, message: Str) -> u8 {
  place = if line is some(number) { "line {number}: " } else { "" }
  io.report(exit_code, "slice-flip-glue: {system.unquoted_line(place + message)}")
}

// Fails unless what has this name, if anything does, is the program's own by the rule in README.md.
fn replaceable_path(folder: Path, name: Str, plan_file: Path) -> Path {
  path: Path = "{folder}/{name}"
  found = file_details.metadata(path, follow: false) else return path
  if found.kind is :file {
    if io.is_same_file(path, plan_file) {
      fail Mistake { line: none, message: "a picture would replace the plan, so rename the plan" }
    }

    var start = List.filled(svg.opening_bytes, u8(0))
    size = io.open(path).read_at(0, edit start)
    if size == 0 or svg.opens_like_a_page(start[..size]) { return path }
  }

  message = "{name} in the folder wasn't drawn by this program, so move it or use another folder"
  fail Mistake { line: none, message }
}

// An earlier run's pictures are removed first, so that none can pass for part of this plan.
// Runs take turns at the folder for the same reason.
fn replace_pictures(folder: Path, drawn: [Picture], plan_file: Path) {
  // Each name is checked before it's cleared or saved to, and a refusal changes no file.
  claim before io.remove(path, _) {
    any replaceable_path returned checked { checked == path }
  }

  claim before io.save(path, _, _) {
    any replaceable_path returned checked { checked == path }
  }

  claim if fails Mistake(_) { io.remove never called and io.save never called }

  io.make_folders(folder)
  _lock = io.lock("{folder}/")
  earlier = io.list_names(folder)
    .filter(name => pictures.is_picture_name(name))
    .map(name => replaceable_path(folder, name, plan_file))

  // On a disk that ignores case, saving board.svg would replace a file that's listed as Board.svg.
  places = drawn.map(picture => replaceable_path(folder, picture.file_name, plan_file))

  for path in earlier { io.remove(path, durable: false) }
  for at, path in places { io.save(path, drawn[at].svg, durable: false) }
}

fn run(options: Options) -> u8 {
  // A plan that's refused leaves the folder alone, and has no cut list.
  claim before replace_pictures { workshop.follow returned _ }
  claim before io.write_stdout { workshop.follow returned _ }
  claim never uses files except [io.read_text, replace_pictures]

  plan = parser.parse(io.read_text(options.plan.path()))
  outcome = workshop.follow(plan)
  replace_pictures(options.folder_path(), pictures.draw(plan, outcome), options.plan.path())
  io.write_stdout(report.report(plan, outcome))
  shortage = outcome.shortage else return 0
  complain(1, shortage.line, report.shortage_message(plan, outcome.stages.size, shortage))
}

fn main() -> u8 {
  options = cli.read<Options>(program) catch e { return cli.report(e) }
  run(options) catch failure {
    match failure {
      Mistake(mistake) => complain(2, mistake.line, mistake.message)
      io.Error(error) => complain(3, none, "{error}")
    }
  }
}
