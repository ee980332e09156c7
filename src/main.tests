import server/scenarios { CommandResult, read_file, run_command, write_file }

const stripes = """
  units mm
  kerf 2
  length 100
  strip maple 20
  strip walnut 10

  """

fn with_plan(text: Str, scene: fn()) {
  scenarios.run(main, autostart: false, files: [("plan", text)], scene)
}

test "strips alone make a board" with scenarios {
  stdout = """
    Stage 0: Glue 2 strips, each 100 mm long
      maple   20 mm
      walnut  10 mm
      Panel: 100 x 30 mm

    Board: 100 x 30 mm

    """
  with_plan(stripes, () => { expect run_command("plan out") == CommandResult { stdout } })
}

test "a mistake in the plan exits with 2, and an unreadable plan with 3" with scenarios {
  with_plan(stripes + "strip oak", () => {
    expect run_command("plan out")
      == CommandResult { exit_code: 2, stderr: "slice-flip-glue: line 6: expected a length\n" }
    expect run_command("x out")
      == CommandResult { exit_code: 3, stderr: "slice-flip-glue: \"x\": no such file or folder\n" }
  })
}

fn picture(name: Str) -> Text {
  read_file("out/{name}.svg") else panic("there's no {name}.svg")
}

test "the stage and the board are drawn to scale, in their woods' colors" with scenarios {
  with_plan(stripes, () => {
    expect run_command("plan out").exit_code == 0
    expect picture("stage-0").contains(">walnut 10 mm</text>")
    expect picture("board").contains(`fill='#f1dfb8' d='M60,76 900,76 900,244 60,244Z'`)
    expect picture("board").contains(`fill='#54382a' d='M60,244 900,244 900,328 60,328Z'`)
  })
}

test "a wood's name can't add markup" with scenarios {
  with_plan(stripes + "wood <b>& #123456\nstrip <b>& 5", () => {
    expect run_command("plan out").exit_code == 0
    expect picture("stage-0").contains("&lt;b&gt;&amp;") and not picture("stage-0").contains("<b>")
  })
}

test "earlier pictures are removed, and other files are left alone" with scenarios {
  with_plan(stripes, () => {
    others = ["out/stage-07.svg", "out/7.svg", "out/stage-7", "out/notes.txt"]
    for name in others { write_file(name, "mine") }
    write_file("out/stage-7.svg", "old")
    expect run_command("plan out").exit_code == 0
    expect read_file("out/stage-7.svg") is none
    expect others.all(name => read_file(name) == "mine")
  })
}

test "a picture never replaces the plan" with scenarios {
  with_plan(stripes, () => {
    write_file("out/board.svg", stripes)
    expect run_command("out/board.svg out").exit_code == 2
    expect picture("board") == stripes
  })
}
