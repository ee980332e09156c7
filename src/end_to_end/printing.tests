// What the cut list says, and how it's laid out.
import server/scenarios { run_command }
import ../main { check_prints, picture, saved_pictures, stripes, with_plan }

test "strips alone make a board" with scenarios {
  stdout = """
    Stage 0: Glue 2 strips, each 100 mm long
      maple   20 mm
      walnut  10 mm
      Panel: 100 x 30 mm

    Board: 100 x 30 mm
    Wood: 100.0% board, 0.0% offcuts, 0.0% sawdust

    """
  check_prints(stripes, stdout)
}

test "the cut list gives an angle just as the plan does" with scenarios {
  with_plan(stripes + "cut 10 at -22.25", () => {
    expect run_command("plan out").stdout.contains("across the panel at -22.25 degrees\n")
  })
}

test "the cut list names each way that a slice can lie, and so does the picture" with scenarios {
  way = each("as-cut", "flipped", "turned", "tumbled")
  with_plan(stripes + "cut 20 into 1\npin 1 {way}", () => {
    expect run_command("plan out").stdout.contains("\n  slice 1  {way}  (pinned)\n")
    expect picture("stage-1").contains(">slice 1 {way} (pinned)</text>")
  })
}

test "with a thickness, each panel and the board end with it, in print and in the pictures"
    with scenarios {
  with_plan(stripes + "thickness 18.5\ncut 20", () => {
    printed = run_command("plan out").stdout
    (name, size) = each(
      ("stage-0", "Panel: 100 x 30 x 18.5 mm"),
      ("stage-1", "Panel: 30 x 80 x 18.5 mm"),
      ("board", "Board: 30 x 80 x 18.5 mm"),
    )

    expect printed.contains("{size}\n") and picture(name).contains(">{size}</text>")
  })
}

test "the lumber is listed by each wood's first strip, whenever its color was given"
    with scenarios {
  text = """
    units in
    kerf 1/8
    length 24
    thickness 1
    wood teak #b9803f
    wood walnut #000000
    strip maple 2
    strip walnut 3
    strip maple 2
    """
  with_plan(text, () => {
    expect run_command("plan out").stdout.ends_with("""
      Wood: 100.0% board, 0.0% offcuts, 0.0% sawdust

      Lumber:
        maple   2 strips  24 x 4 1/8 x 1 in  0.69 board feet
        walnut  1 strip   24 x 3 x 1 in      0.50 board feet

      """)
  })
}

const readme: [u8] = embed "../../README.md"
const zigzag: [u8] = embed "../../examples/zigzag.plan"

fn is_shown_in_readme(text: Str) -> Bool {
  block: List<Text> = text.lines().map(line => if line == "" { "" } else { "    {line}" })
  readme.contains(":\n\n{block.join("\n")}\n\n")
}

test "README.md shows its first plan, and the cut list that it gets" with scenarios {
  text = zigzag.utf8() else panic("a plan is text")
  with_plan(text, () => {
    expect is_shown_in_readme(text) and is_shown_in_readme(run_command("plan out").stdout)
    expect saved_pictures() == ["board.svg", "stage-0.svg", "stage-1.svg"]
  })
}
