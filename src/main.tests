// Helpers that run the whole command, and the tests of how it starts and exits. Its other tests are
// in end_to_end/, which has a file for each subject.
import server/scenarios { CommandResult, main_host, read_file, run_command, write_file }

pub const stripes = """
  units mm
  kerf 2
  length 100
  strip maple 20
  strip walnut 10

  """

// As the program once drew it. Such files are in people's folders, so don't bring it up to date.
pub const old_picture = """
  <svg xmlns="http://www.w3.org/2000/svg" width="960" height="556" viewBox="0 0 960 556" font-family="sans-serif">
  <title>Board: 20 x 10 mm</title>
  <rect width="100%" height="100%" fill="#fbf9f4"/>
  <text x='30' y='43.7' font-size='22' text-anchor='start' fill='#33291f'>Board: 20 x 10 mm</text>
  <path d='M60,76 900,76 900,496 60,496Z' transform='translate(4 6)' fill-opacity='0.18'/>
  <g stroke='#2a1a0e' stroke-opacity='0.3' stroke-width='0.5' stroke-linejoin='round'>
  <path fill='#c6a06a' d='M60,76 900,76 900,496 60,496Z'><title>oak</title></path>
  </g>
  </svg>

  """

pub fn with_plan(text: Str, scene: fn()) {
  scenarios.run(main, autostart: false, files: [("plan", text)], scene)
}

pub fn picture(name: Str) -> Text {
  read_file("out/{name}.svg") else panic("there's no {name}.svg")
}

// The names of the files in out/, sorted.
pub fn saved_pictures() -> List<Text> {
  paths = main_host().edit_disk(disk => disk.files.keys())
  paths.filter_map(path => path.strip_prefix("out/").map(name => copy name)).sorted()
}

// The plan makes a board, and this is its whole cut list.
pub fn check_prints(text: Str, stdout: Str) {
  with_plan(text, () => { expect run_command("plan out") == CommandResult { stdout } })
}

// The plan stops early, with just this cut list and this complaint. Only the listed stages are
// drawn.
pub fn check_stops(text: Str, stdout: Str, stderr: Str) {
  with_plan(text, () => {
    expect run_command("plan out") == CommandResult { exit_code: 1, stdout, stderr }
    expect saved_pictures() == List.filled_by(stdout.count("Stage "), stage => "stage-{stage}.svg")
  })
}

// The plan is refused, and the folder is left alone. It has `rounds` from line 6 on, after strips
// of this length. Four inches of wood make one slice of 2 in, and ten make four.
pub fn check_refused(length: Int, rounds: Str, complaint: Str) {
  with_plan("units in\nkerf 1/8\nlength {length}\nstrip maple 2\nstrip walnut 2\n{rounds}", () => {
    write_file("out/board.svg", old_picture)
    expect run_command("plan out")
      == CommandResult { exit_code: 2, stderr: "slice-flip-glue: {complaint}\n" }
    expect picture("board") == old_picture and read_file("out/stage-0.svg") is none
  })
}

test "a mistake in the plan or the command exits with 2, and an unreadable plan with 3"
    with scenarios {
  with_plan(stripes + "strip oak", () => {
    expect run_command("plan").exit_code == 2
    expect run_command("plan out")
      == CommandResult { exit_code: 2, stderr: "slice-flip-glue: line 6: expected a length\n" }
    expect run_command("x out")
      == CommandResult { exit_code: 3, stderr: "slice-flip-glue: \"x\": no such file or folder\n" }
  })
}

test "a lone carriage return ends a comment" with scenarios {
  text = "units in\r\nkerf 1/8\nlength 10\nstrip maple 2 # light\rstrip walnut 2\rstrip cherry 1\n"
    + "cut 2 into 4\n"
  stdout = """
    Stage 0: Glue 3 strips, each 10 in long
      maple   2 in
      walnut  2 in
      cherry  1 in
      Panel: 10 x 5 in

    Stage 1: Saw 4 slices, each 2 in wide, across the panel
      slice 1  as-cut
      slice 2  as-cut
      slice 3  as-cut
      slice 4  as-cut
      Joints: 100.0% lined up
      Panel: 5 x 8 in

    Board: 5 x 8 in
    Wood: 80.0% board, 15.0% offcuts, 5.0% sawdust

    """
  check_prints(text, stdout)
}

const diamonds: [u8] = embed "../examples/diamonds.plan"

test "a damaged plan is followed or refused, and never crashes" (position: u16, byte: u8)
    with scenarios {
  var damaged = copy diamonds
  damaged[Int(position) % damaged.size] = byte
  with_plan("", () => {
    write_file("plan", damaged)
    run = run_command("plan out")
    is_text = damaged.utf8() is not none
    expect if is_text { run.exit_code is 0..=2 } else { run.exit_code == 3 }
    expect (run.exit_code == 0) == (read_file("out/board.svg") is not none)
  })
}
