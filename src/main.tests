import server/scenarios { CommandResult, run_command }

const stripes = """
  units mm
  kerf 2
  length 100
  strip maple 20
  strip walnut 10

  """

fn with_plan(text: Str, scene: fn()) {
  scenarios.run(main, autostart: false, files: [("plan", text)], scene)
}

test "strips alone make a board" with scenarios {
  stdout = """
    Stage 0: Glue 2 strips, each 100 mm long
      maple   20 mm
      walnut  10 mm
      Panel: 100 x 30 mm

    Board: 100 x 30 mm

    """
  with_plan(stripes, () => { expect run_command("plan") == CommandResult { stdout } })
}

test "a mistake in the plan exits with 2, and an unreadable plan with 3" with scenarios {
  with_plan(stripes + "strip oak", () => {
    expect run_command("plan")
      == CommandResult { exit_code: 2, stderr: "slice-flip-glue: line 6: expected a length\n" }
    expect run_command("x")
      == CommandResult { exit_code: 3, stderr: "slice-flip-glue: \"x\": no such file or folder\n" }
  })
}
