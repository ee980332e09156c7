// Which flips are suggested, and what counts at a joint. ties.tests has equally good flips.
import server/scenarios { run_command }
import ../main { check_prints, stripes, with_plan }

test "flips are suggested around a pinned slice, to make a chevron" with scenarios {
  // Once squared, a joint is 30 * sqrt(2) - 14 long, and unflipped stripes would miss by 10 of
  // that.
  with_plan(stripes + "cut 10 at 45\npin 2", () => {
    expect run_command("plan out").stdout.contains("""
      Stage 1: Saw 3 slices, each 10 mm wide, across the panel at 45 degrees
        slice 1  flipped  (suggested)
        slice 2  as-cut   (pinned)
        slice 3  flipped  (suggested)
        Joints: 100.0% lined up, or 64.8% without the suggested flips
        Panel: 28.42 x 30 mm
      """)
  })
}

test "flips aren't suggested for slices that are trimmed away" with scenarios {
  text = """
    units mm
    kerf 2
    length 100
    strip maple 20
    strip maple 2
    strip ash 10
    strip maple 10
    strip ash 2
    strip maple 10
    strip oak 10
    strip ash 2
    strip maple 20
    cut 20 along
    trim 100 x 40
    """
  stdout = """
    Stage 0: Glue 9 strips, each 100 mm long
      maple  20 mm
      maple  2 mm
      ash    10 mm
      maple  10 mm
      ash    2 mm
      maple  10 mm
      oak    10 mm
      ash    2 mm
      maple  20 mm
      Panel: 100 x 86 mm

    Stage 1: Saw 4 slices, each 20 mm wide, along the panel
      slice 1  as-cut
      slice 2  as-cut
      slice 3  as-cut
      slice 4  as-cut
      Joints: 100.0% lined up
      Panel: 100 x 40 mm

    Board: 100 x 40 mm
    Wood: 46.5% board, 41.9% offcuts, 11.6% sawdust

    """
  check_prints(text, stdout)
}

test "joints are judged over the length that's kept, and not at all if none is kept"
    with scenarios {
  text = """
    units in
    kerf 1/8
    length 10
    strip walnut 2
    strip maple 4
    strip cherry 2
    cut 2 into 3
    pin 1
    pin 2 turned
    trim 5 x 6
    cut 1 1/2 along into 3
    pin 1 tumbled
    trim 5 x 1 1/2
    """
  stdout = """
    Stage 0: Glue 3 strips, each 10 in long
      walnut  2 in
      maple   4 in
      cherry  2 in
      Panel: 10 x 8 in

    Stage 1: Saw 3 slices, each 2 in wide, across the panel
      slice 1  as-cut  (pinned)
      slice 2  turned  (pinned)
      slice 3  turned  (suggested)
      Joints: 90.0% lined up, or 80.0% without the suggested flips
      Panel: 5 x 6 in

    Stage 2: Saw 3 slices, each 1 1/2 in wide, along the panel
      slice 1  tumbled  (pinned)
      slice 2  as-cut
      slice 3  as-cut
      Panel: 5 x 1 1/2 in

    Board: 5 x 1 1/2 in
    Wood: 9.4% board, 81.1% offcuts, 9.5% sawdust

    """
  check_prints(text, stdout)
}

test "slanted slices are judged between their squared ends" with scenarios {
  text = """
    units in
    kerf 1/8
    length 16
    strip walnut 2
    strip maple 2
    cut 1 at 45 into 3
    pin all
    """
  stdout = """
    Stage 0: Glue 2 strips, each 16 in long
      walnut  2 in
      maple   2 in
      Panel: 16 x 4 in

    Stage 1: Saw 3 slices, each 1 in wide, across the panel at 45 degrees
      slice 1  as-cut  (pinned)
      slice 2  as-cut  (pinned)
      slice 3  as-cut  (pinned)
      Joints: 77.3% lined up
      Panel: 4.4068 x 3 in

    Board: 4.4068 x 3 in
    Wood: 20.7% board, 73.8% offcuts, 5.6% sawdust

    """
  check_prints(text, stdout)
}

// As decimals, the thirds add up to just under 2 in or just over, which leaves a film of the next
// wood on the bottom of slice 1 or on the top of slice 2.
test "a film of wood that's only left by rounding doesn't decide a joint" with scenarios {
  (third, two_thirds) = each(("1/3", "2/3"), ("0.3333334", "0.6666666"))
  strips = each(
    "strip maple {two_thirds}\n".repeat(3) + "strip walnut 1 1/8\nstrip maple 2\n",
    "strip maple {third}\n".repeat(6) + "strip maple 1/8\nstrip walnut 1\nstrip maple 2\n",
  )

  with_plan("units in\nkerf 1/8\nlength 12\n{strips}cut 2 along", () => {
    expect run_command("plan out").stdout.contains("""
        slice 1  as-cut
        slice 2  flipped  (suggested)
        Joints: 100.0% lined up, or 0.0% without the suggested flips
      """)
  })
}

test "a thickness doesn't change how thin a film has to be" with scenarios {
  strips = "strip maple 19.99991\nstrip walnut 2.00009\nstrip maple 20\n"
  with_plan(
    "units mm\nkerf 2\nlength 99\n{strips}cut 20 along\n{each("", "thickness 1/3")}",
    () => {
      expect run_command("plan out").stdout.contains("Joints: 100.0% lined up\n")
    },
  )
}

test "a thickness doesn't change how much a flip has to gain" with scenarios {
  text = stripes + "strip maple 20.0005\ncut 10 into 2\npin 1 turned\n"
  with_plan(text + each("", "thickness 1/499"), () => {
    expect run_command("plan out").stdout.contains("\n  slice 2  as-cut\n")
  })
}
