// Helpers that run the whole command, and the tests of how it starts and exits. Its other tests are
// in end_to_end/, which has a file for each subject.
import server/scenarios { CommandResult, read_file, run_command, write_file }

pub const stripes = """
  units mm
  kerf 2
  length 100
  strip maple 20
  strip walnut 10

  """

// As the program once drew it. Such files are in people's folders, so don't bring it up to date.
pub const old_picture = """
  <svg xmlns="http://www.w3.org/2000/svg" width="960" height="556" viewBox="0 0 960 556" font-family="sans-serif">
  <title>Board: 20 x 10 mm</title>
  <rect width="100%" height="100%" fill="#fbf9f4"/>
  <text x='30' y='43.7' font-size='22' text-anchor='start' fill='#33291f'>Board: 20 x 10 mm</text>
  <path d='M60,76 900,76 900,496 60,496Z' transform='translate(4 6)' fill-opacity='0.18'/>
  <g stroke='#2a1a0e' stroke-opacity='0.3' stroke-width='0.5' stroke-linejoin='round'>
  <path fill='#c6a06a' d='M60,76 900,76 900,496 60,496Z'><title>oak</title></path>
  </g>
  </svg>

  """

pub fn with_plan(text: Str, scene: fn()) {
  scenarios.run(main, autostart: false, files: [("plan", text)], scene)
}

pub fn picture(name: Str) -> Text {
  read_file("out/{name}.svg") else panic("there's no {name}.svg")
}

// The plan makes a board, and this is its whole cut list.
pub fn check_prints(text: Str, stdout: Str) {
  with_plan(text, () => { expect run_command("plan out") == CommandResult { stdout } })
}

// The plan stops early, with just this cut list and this complaint.
pub fn check_stops(text: Str, stdout: Str, stderr: Str) {
  with_plan(text, () => {
    expect run_command("plan out") == CommandResult { exit_code: 1, stdout, stderr }
  })
}

// Four inches of wood make one slice of 2 in, and ten make four.
pub fn check_refused(length: Int, rounds: Str, complaint: Str) {
  with_plan("units in\nkerf 1/8\nlength {length}\nstrip maple 2\nstrip walnut 2\n{rounds}", () => {
    write_file("out/board.svg", old_picture)
    expect run_command("plan out")
      == CommandResult { exit_code: 2, stderr: "slice-flip-glue: {complaint}\n" }
    expect picture("board") == old_picture and read_file("out/stage-0.svg") is none
  })
}

test "strips alone make a board" with scenarios {
  stdout = """
    Stage 0: Glue 2 strips, each 100 mm long
      maple   20 mm
      walnut  10 mm
      Panel: 100 x 30 mm

    Board: 100 x 30 mm
    Wood: 100.0% board, 0.0% offcuts, 0.0% sawdust

    """
  check_prints(stripes, stdout)
}

test "a mistake in the plan or the command exits with 2, and an unreadable plan with 3"
    with scenarios {
  with_plan(stripes + "strip oak", () => {
    expect run_command("plan").exit_code == 2
    expect run_command("plan out")
      == CommandResult { exit_code: 2, stderr: "slice-flip-glue: line 6: expected a length\n" }
    expect run_command("x out")
      == CommandResult { exit_code: 3, stderr: "slice-flip-glue: \"x\": no such file or folder\n" }
  })
}

test "a lone carriage return ends a comment" with scenarios {
  text = "units in\r\nkerf 1/8\nlength 10\nstrip maple 2 # light\rstrip walnut 2\rstrip cherry 1\n"
    + "cut 2 into 4\n"
  stdout = """
    Stage 0: Glue 3 strips, each 10 in long
      maple   2 in
      walnut  2 in
      cherry  1 in
      Panel: 10 x 5 in

    Stage 1: Saw 4 slices, each 2 in wide, across the panel
      slice 1  as-cut
      slice 2  as-cut
      slice 3  as-cut
      slice 4  as-cut
      Joints: 100.0% lined up
      Panel: 5 x 8 in

    Board: 5 x 8 in
    Wood: 80.0% board, 15.0% offcuts, 5.0% sawdust

    """
  check_prints(text, stdout)
}

test "each round saws the panel that the last one made" with scenarios {
  with_plan(stripes + "cut 20 into 3\ncut 10", () => {
    run = run_command("plan out")
    expect run.exit_code == 0
    expect run.stdout.ends_with("""
      Stage 2: Saw 2 slices, each 10 mm wide, across the panel
        slice 1  as-cut
        slice 2  as-cut
        Joints: 0.0% lined up
        Panel: 60 x 20 mm

      Board: 60 x 20 mm
      Wood: 40.0% board, 46.0% offcuts, 14.0% sawdust

      """)
  })
}

test "a plan that runs out of wood stops there, and leaves no later picture" with scenarios {
  with_plan(stripes + "cut 20\ncut 10 into 2\ncut 5", () => {
    expect run_command("plan out").exit_code == 0
    write_file("plan", stripes + "cut 20\ncut 10 into 3\ncut 5")
    run = run_command("plan out")
    expect run.exit_code == 1
    expect run.stderr
      == "slice-flip-glue: line 7: stage 2 runs out of wood: it needs 3 slices, but has room for 2 "
        + "in the 30 mm that can be sawn, with 2 mm for each cut\n"
    expect run.stdout.ends_with("Panel: 30 x 80 mm\n") and not run.stdout.contains("Stage 2")
    expect picture("stage-1").contains("Saw 4 slices")
    expect ["stage-2", "stage-3", "board"].all(name => read_file("out/{name}.svg") is none)
  })
}

test "slices that are too slanted to square up run out of wood" with scenarios {
  with_plan(stripes + "cut 40 at 45", () => {
    run = run_command("plan out")
    expect run.exit_code == 1 and run.stderr.contains("line 6: stage 1 runs out of wood: nothing")
  })
}

test "slices are glued in the plan's order, and the others are listed as offcuts" with scenarios {
  with_plan(stripes + "cut 20\norder 4 1", () => {
    expect run_command("plan out").stdout.ends_with("""
        slice 4  as-cut
        slice 1  as-cut
        Offcuts: slice 2, slice 3
        Joints: 100.0% lined up
        Panel: 30 x 40 mm

      Board: 30 x 40 mm
      Wood: 40.0% board, 52.0% offcuts, 8.0% sawdust

      """)
  })
}

test "a slice can't be used twice" with scenarios {
  with_plan(stripes + "cut 20\norder odd 3", () => {
    expect run_command("plan out")
      == CommandResult { exit_code: 2, stderr: "slice-flip-glue: line 7: slice 3 is used twice\n" }
    expect read_file("out/stage-0.svg") is none
  })
}

test "a slice can't be used twice, even if the wood doesn't last that far" with scenarios {
  (rounds, complaint) = each(
    ("cut 2 into 5\norder 1 1", "line 7: slice 1 is used twice"),
    ("cut 2 into 5\ncut 1\norder odd 3", "line 8: slice 3 is used twice"),
    ("cut 2\norder even 9000000000000000001-1", "line 7: slice 9000000000000000000 is used twice"),
  )

  check_refused(4, rounds, complaint)
}

test "a slice can't be pinned in two ways, even if it's an offcut or is never sawn" with scenarios {
  check_refused(
    each(10, 4),
    "cut 2 into 4\norder 1-3\npin 4 flipped\npin 4 turned",
    "line 9: slice 4 is pinned another way on line 8",
  )
}

test "naming a slice that doesn't fit runs out of wood" with scenarios {
  with_plan(stripes + "cut 20\norder 1-{each(5, Int.max_value())}", () => {
    run = run_command("plan out")
    expect run.exit_code == 1 and run.stderr.contains("but has room for 4")
  })
}

test "slices in thirds of an inch can end flush with the panel" with scenarios {
  with_plan("units in\nkerf 1/8\nlength 4 1/4\nstrip maple 4\ncut 1 1/3", () => {
    expect run_command("plan out").stdout.contains("\nBoard: 4 x 4 in\n")
  })
}

test "strips that divide a width evenly can be trimmed to that width" with scenarios {
  (unit, count) = (each("in", "mm"), each(7, 9, 11, 13))
  strips = "strip maple 12/{count}\n".repeat(count)
  with_plan("units {unit}\nkerf 1/8\nlength 20\n{strips}trim 16 x 12", () => {
    run = run_command("plan out")
    expect run.stderr == "" and run.stdout.contains("\nBoard: 16 x 12 {unit}\n")
  })
}

test "the cut list gives an angle just as the plan does" with scenarios {
  with_plan(stripes + "cut 10 at -22.25", () => {
    expect run_command("plan out").stdout.contains("across the panel at -22.25 degrees\n")
  })
}

test "the last slice fits even if its cut hangs past the end" with scenarios {
  text = """
    units in
    kerf 1/8
    length 12 11/16
    strip maple 2
    strip walnut 2
    cut 2
    """
  stdout = """
    Stage 0: Glue 2 strips, each 12 11/16 in long
      maple   2 in
      walnut  2 in
      Panel: 12 11/16 x 4 in

    Stage 1: Saw 6 slices, each 2 in wide, across the panel
      slice 1  as-cut
      slice 2  as-cut
      slice 3  as-cut
      slice 4  as-cut
      slice 5  as-cut
      slice 6  as-cut
      Joints: 100.0% lined up
      Panel: 4 x 12 in

    Board: 4 x 12 in
    Wood: 94.6% board, 0.0% offcuts, 5.4% sawdust

    """
  check_prints(text, stdout)
}

test "a trim can shave less than a blade width off an edge" with scenarios {
  text = """
    units in
    kerf 1/8
    length 16 1/2
    strip maple 3
    strip walnut 3
    trim 16 7/16 x 5 13/16
    """
  stdout = """
    Stage 0: Glue 2 strips, each 16 1/2 in long
      maple   3 in
      walnut  3 in
      Panel: 16 7/16 x 5 13/16 in

    Board: 16 7/16 x 5 13/16 in
    Wood: 96.5% board, 0.0% offcuts, 3.5% sawdust

    """
  check_prints(text, stdout)
}

test "a trim that doesn't fit runs out of wood" with scenarios {
  size = each("100 x 31", "101 x 30")
  stderr = "slice-flip-glue: line 6: stage 0 runs out of wood: "
    + "the trim is {size} mm, but there's only 100 x 30 mm\n"

  check_stops(stripes + "trim {size}\ncut 10", "", stderr)
}

test "with a thickness, each panel and the board end with it, in print and in the pictures"
    with scenarios {
  with_plan(stripes + "thickness 18.5\ncut 20", () => {
    printed = run_command("plan out").stdout
    (name, size) = each(
      ("stage-0", "Panel: 100 x 30 x 18.5 mm"),
      ("stage-1", "Panel: 30 x 80 x 18.5 mm"),
      ("board", "Board: 30 x 80 x 18.5 mm"),
    )

    expect printed.contains("{size}\n") and picture(name).contains(">{size}</text>")
  })
}

test "the lumber is listed by each wood's first strip, whenever its color was given"
    with scenarios {
  text = """
    units in
    kerf 1/8
    length 24
    thickness 1
    wood teak #b9803f
    wood walnut #000000
    strip maple 2
    strip walnut 3
    strip maple 2
    """
  with_plan(text, () => {
    expect run_command("plan out").stdout.ends_with("""
      Wood: 100.0% board, 0.0% offcuts, 0.0% sawdust

      Lumber:
        maple   2 strips  24 x 4 1/8 x 1 in  0.69 board feet
        walnut  1 strip   24 x 3 x 1 in      0.50 board feet

      """)
  })
}

test "a glue-up can be flattened to the thickness that it has" with scenarios {
  text = """
    units in
    kerf 1/8
    length 24
    strip walnut 1/3
    strip maple 6
    strip walnut 1/3
    flatten to 1
    thickness 1
    """
  stdout = """
    Stage 0: Glue 3 strips, each 24 in long
      walnut  0.3333 in
      maple   6 in
      walnut  0.3333 in
      Flatten: 1 to 1 in
      Panel: 24 x 6.6666 x 1 in

    Board: 24 x 6.6666 x 1 in
    Wood: 100.0% board, 0.0% offcuts, 0.0% sawdust

    Lumber:
      walnut  2 strips  24 x 0.7917 x 1 in  0.14 board feet
      maple   1 strip   24 x 6 x 1 in       1.00 board feet

    """
  check_prints(text, stdout)
}

test "the whole glue-up is flattened before it's trimmed, whichever line comes first"
    with scenarios {
  lines = each("flatten to 15\ntrim 46 x 30", "trim 46 x 30\nflatten to 15")
  with_plan(stripes + "thickness 20\n{lines}", () => {
    // A quarter is flattened away. Of the rest, 46% is kept and 4% is in the trim's two cuts.
    expect run_command("plan out").stdout.contains("""
        Flatten: 20 to 15 mm
        Panel: 46 x 30 x 15 mm

      Board: 46 x 30 x 15 mm
      Wood: 34.5% board, 37.5% offcuts, 28.0% sawdust
      """)
    expect picture("stage-0").contains(">Flatten: 20 to 15 mm</text>")
  })
}

test "flattening to more than there is runs out of wood, before any trim does" with scenarios {
  stderr = "slice-flip-glue: line 8: stage 0 runs out of wood: "
    + "it's to be flattened to 21 mm, but is only 20 mm thick\n"

  check_stops(stripes + "thickness 20\ntrim {each(100, 101)} x 30\nflatten to 21", "", stderr)
}

const diamonds: [u8] = embed "../examples/diamonds.plan"

test "a damaged plan is followed or refused, and never crashes" (position: u16, byte: u8)
    with scenarios {
  var damaged = copy diamonds
  damaged[Int(position) % damaged.size] = byte
  with_plan("", () => {
    write_file("plan", damaged)
    run = run_command("plan out")
    is_text = damaged.utf8() is not none
    expect if is_text { run.exit_code is 0..=2 } else { run.exit_code == 3 }
    expect (run.exit_code == 0) == (read_file("out/board.svg") is not none)
  })
}

test "the cut list names each way that a slice can lie, and so does the picture" with scenarios {
  way = each("as-cut", "flipped", "turned", "tumbled")
  with_plan(stripes + "cut 20 into 1\npin 1 {way}", () => {
    expect run_command("plan out").stdout.contains("\n  slice 1  {way}  (pinned)\n")
    expect picture("stage-1").contains(">slice 1 {way} (pinned)</text>")
  })
}
