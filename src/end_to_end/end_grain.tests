// Standing slices on end.
import server/scenarios { read_file, run_command, write_file }
import ../main { check_prints, check_refused, check_stops, stripes, with_plan }

test "an end-grain board is planned from its lumber to its finished thickness" with scenarios {
  text = """
    units in
    kerf 1/8
    length 15 1/2
    thickness 1 3/4
    strip purpleheart 2 1/4
    strip maple 1 3/4
    strip purpleheart 1 1/4
    strip maple 3/4
    strip purpleheart 3/4
    strip maple 1 1/4
    strip purpleheart 1 3/4
    strip maple 2 1/4
    flatten to 1 5/8
    cut 1 1/4 on end
    pin odd as-cut
    pin even turned
    flatten to 1 1/8
    """
  stdout = """
    Stage 0: Glue 8 strips, each 15 1/2 in long
      purpleheart  2 1/4 in
      maple        1 3/4 in
      purpleheart  1 1/4 in
      maple        3/4 in
      purpleheart  3/4 in
      maple        1 1/4 in
      purpleheart  1 3/4 in
      maple        2 1/4 in
      Flatten: 1 3/4 to 1 5/8 in
      Panel: 15 1/2 x 12 x 1 5/8 in

    Stage 1: Saw 11 slices, each 1 1/4 in wide, across the panel, and stand them on end
      slice 1   as-cut  (pinned)
      slice 2   turned  (pinned)
      slice 3   as-cut  (pinned)
      slice 4   turned  (pinned)
      slice 5   as-cut  (pinned)
      slice 6   turned  (pinned)
      slice 7   as-cut  (pinned)
      slice 8   turned  (pinned)
      slice 9   as-cut  (pinned)
      slice 10  turned  (pinned)
      slice 11  as-cut  (pinned)
      Joints: 0.0% lined up
      Flatten: 1 1/4 to 1 1/8 in
      Panel: 12 x 17 7/8 x 1 1/8 in

    Board: 12 x 17 7/8 x 1 1/8 in
    Wood: 74.1% board, 2.2% offcuts, 23.6% sawdust

    Lumber:
      purpleheart  4 strips  15 1/2 x 6 3/8 x 1 3/4 in  1.21 board feet
      maple        4 strips  15 1/2 x 6 3/8 x 1 3/4 in  1.21 board feet

    """
  check_prints(text, stdout)
}

test "orders, pins, suggested flips and trims work on standing rows" with scenarios {
  text = """
    units mm
    kerf 3
    length 300
    thickness 20
    strip walnut 30
    strip maple 73
    strip cherry 50
    cut 75 along
    order 2 1
    pin all
    cut 50 into 5 on end
    order 1-4
    pin 2 tumbled
    trim 140 x 44
    flatten to 45
    """
  stdout = """
    Stage 0: Glue 3 strips, each 300 mm long
      walnut  30 mm
      maple   73 mm
      cherry  50 mm
      Panel: 300 x 153 x 20 mm

    Stage 1: Saw 2 slices, each 75 mm wide, along the panel
      slice 2  as-cut  (pinned)
      slice 1  as-cut  (pinned)
      Joints: 0.0% lined up
      Panel: 300 x 150 x 20 mm

    Stage 2: Saw 5 slices, each 50 mm wide, across the panel, and stand them on end
      slice 1  turned   (suggested)
      slice 2  tumbled  (pinned)
      slice 3  turned   (suggested)
      slice 4  turned   (suggested)
      Offcuts: slice 5
      Joints: 100.0% lined up, or 52.4% without the suggested flips
      Flatten: 50 to 45 mm
      Panel: 140 x 44 x 45 mm

    Board: 140 x 44 x 45 mm
    Wood: 30.2% board, 49.9% offcuts, 19.9% sawdust

    Lumber:
      walnut  1 strip  300 x 30 x 20 mm  0.18 liters
      maple   1 strip  300 x 73 x 20 mm  0.44 liters
      cherry  1 strip  300 x 50 x 20 mm  0.30 liters

    """
  check_prints(text, stdout)
}

test "standing slices are only as thick as they were sawn wide" with scenarios {
  text = """
    units in
    kerf 1/8
    length 10
    thickness 2
    strip maple 2
    strip walnut 2
    cut 1 into 4 on end
    flatten to 1 1/2
    """
  stdout = """
    Stage 0: Glue 2 strips, each 10 in long
      maple   2 in
      walnut  2 in
      Panel: 10 x 4 x 2 in

    """
  stderr = "slice-flip-glue: line 8: stage 1 runs out of wood: "
    + "it's to be flattened to 1 1/2 in, but is only 1 in thick\n"

  check_stops(text, stdout, stderr)
}

test "slices can't be on end after a cut across, even if the wood doesn't last that far"
    with scenarios {
  check_refused(
    4,
    "thickness 1\ncut 2 into 5\ncut 1 on end",
    "line 8: slices can be on end only if every earlier cut is straight along, and line 7's isn't",
  )
}

test "slices can't be on end without a thickness" with scenarios {
  check_refused(10, "cut 2 on end", "line 6: \"on end\" needs a \"thickness\" line in the plan")
}

test "the standing rows that are glued can be a kilometer wide together, and no more"
    with scenarios {
  text = stripes + "thickness 250000\ncut 10 on end\ntrim 30 x 30\n"
  with_plan(text + "order 1-4", () => {
    expect run_command("plan out").exit_code == 0
    write_file("plan", text + "order 1-5")
    run = run_command("plan out")
    expect run.exit_code == 1 and run.stdout.ends_with("Panel: 100 x 30 x 250000 mm\n")
    expect run.stderr
      == "slice-flip-glue: line 7: stage 1 is too wide: its 5 standing rows of 250000 mm add up to "
        + "over a kilometer\n"
    expect read_file("out/stage-1.svg") is none and read_file("out/board.svg") is none
  })
}
