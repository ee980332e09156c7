// Which complaint a stage gets if it falls short in several ways.
import server/scenarios { run_command }
import ../main { check_stops, stripes, with_plan }

test "a round's complaint is about its slices, width, thickness, overlap or trim, in that order"
    with scenarios {
  // Each has a line that falls short, one that doesn't, and the complaint about the first.
  faults: List<(Text, Text, Text)> = [
    ("cut 10 into 9 on end", "cut 10 into 5 on end", "it needs 9 slices"),
    ("thickness 250000", "thickness 20", "is too wide"),
    ("flatten to 11", "flatten to 10", "it's to be flattened"),
    ("slide 1 left 30", "slide 1 left 10", "nothing would be left"),
    ("trim 31 x 20", "trim 20 x 20", "the trim is"),
  ]

  mended = each(0..=faults.size)
  lines = faults[..mended].map(fault => copy fault.1) + faults[mended..].map(fault => copy fault.0)
  with_plan(stripes + lines.join("\n"), () => {
    run = run_command("plan out")
    if faults.get(mended) is some((_, _, complaint)) {
      expect run.exit_code == 1 and run.stderr.contains(complaint)
    } else {
      expect run.exit_code == 0
    }
  })
}

test "rows that are too wide stop a round before its flatten does" with scenarios {
  text = """
    units mm
    kerf 2
    length 100
    thickness 250000
    strip maple 30
    cut 10 into 5 on end
    flatten to 11
    """
  stdout = """
    Stage 0: Glue 1 strip, each 100 mm long
      maple  30 mm
      Panel: 100 x 30 x 250000 mm

    """
  stderr = "slice-flip-glue: line 6: stage 1 is too wide: "
    + "its 5 standing rows of 250000 mm add up to over a kilometer\n"

  check_stops(text, stdout, stderr)
}

test "a flatten stops a round before its slides or its trim do" with scenarios {
  text = """
    units in
    kerf 1/8
    length 24
    thickness 1
    strip oak 4
    strip walnut 2
    cut 2 into 3
    slide 2 right 6
    trim 9 x 9
    flatten to 1 1/4
    """
  stdout = """
    Stage 0: Glue 2 strips, each 24 in long
      oak     4 in
      walnut  2 in
      Panel: 24 x 6 x 1 in

    """
  stderr = "slice-flip-glue: line 10: stage 1 runs out of wood: "
    + "it's to be flattened to 1 1/4 in, but is only 1 in thick\n"

  check_stops(text, stdout, stderr)
}
