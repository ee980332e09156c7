// Looks after the folder of pictures. It clears the program's own, saves the new ones, and refuses
// to harm any other file.
import cli
import file_details
import io
import system
import ./pictures { Picture, board_file, stage_file }

// What has a picture's name, and mustn't be removed or replaced.
pub type Refusal = plan_file | someone_elses(name: Text)

pub fn Refusal.message(self) -> Text {
  match self {
    :plan_file => "a picture would replace the plan, so rename the plan"
    :someone_elses(name) => {
      "{name} in the folder wasn't drawn by this program, so move it or use another folder"
    }
  }
}

// No name can be added to a Path that ends in "/.", but one can if a slash follows that.
pub fn path_of(folder: cli.File) -> Path {
  written = folder.setting()
  if not written.ends_with("/.") { return folder.path() }
  closed: system.Setting = "{written}/"
  "{closed}"
}

// An earlier run's pictures are removed first, so that none can pass for part of this plan.
// Runs take turns at the folder for the same reason.
pub fn replace_pictures(folder: Path, drawn: [Picture], plan_file: Path) {
  // Each name is checked before it's cleared or saved to, and a refusal changes no file.
  claim before io.remove(path, _) {
    any replaceable_path returned checked { checked == path }
  }

  claim before io.save(path, _, _) {
    any replaceable_path returned checked { checked == path }
  }

  claim if fails Refusal(_) { io.remove never called and io.save never called }

  io.make_folders(folder)
  _lock = io.lock("{folder}/")
  earlier = io.list_names(folder)
    .filter(name => is_picture_name(name))
    .map(name => replaceable_path(folder, name, plan_file))

  // On a disk that ignores case, saving board.svg would replace a file that's listed as Board.svg.
  places = drawn.map(picture => replaceable_path(folder, picture.file_name, plan_file))

  for path in earlier { io.remove(path, durable: false) }
  for at, path in places { io.save(path, drawn[at].svg, durable: false) }
}

// Whether some plan's picture could have this name.
fn is_picture_name(name: Str) -> Bool {
  digits = name.trim_prefix("stage-").trim_suffix(".svg")
  name == board_file or (digits.parse_digits(10) is some(number) and name == stage_file(number))
}

// Fails unless what has this name, if anything does, is the program's own by the rule in README.md.
fn replaceable_path(folder: Path, name: Str, plan_file: Path) -> Path {
  path: Path = "{folder}/{name}"
  found = file_details.metadata(path, follow: false) else return path
  if found.kind is :file {
    if io.is_same_file(path, plan_file) { fail Refusal.plan_file }

    var start = List.filled(opening_bytes, u8(0))
    size = io.open(path).read_at(0, edit start)
    if size == 0 or opens_like_a_page(start[..size]) { return path }
  }

  fail Refusal.someone_elses(name)
}

// A page's first three lines always fit in this.
pub const opening_bytes = 1024

// Whether a file begins with a page's first three lines, for any height and title. The lines are
// written out again here, since pictures that are already saved stay as they are if `svg.page`
// changes.
pub fn opens_like_a_page(start: [u8]) -> Bool {
  opening = start.utf8_lossy()
  [root, title, background, ..] = opening.split('\n').list() else return false
  (_, some(from_height)) = root.cut_text(` height="`) else return false
  (digits, _) = from_height.cut('"')
  high = digits.parse_digits(10) else return false
  expected = """
    <svg xmlns="http://www.w3.org/2000/svg" width="960" height="{high}" viewBox="0 0 960 {high}" font-family="sans-serif">
    """
  root == expected
    and title.starts_with("<title>")
    and title.ends_with("</title>")
    and background == `<rect width="100%" height="100%" fill="#fbf9f4"/>`
}
