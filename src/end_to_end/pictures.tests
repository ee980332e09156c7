// What the pictures show, and where their lines break.
import random
import server/scenarios { CommandResult, run_command }
import ../cut_lists
import ../drawings
import ../main { picture, stripes, with_plan }

test "the stage and the board are drawn to scale, in their woods' colors" with scenarios {
  with_plan(stripes, () => {
    expect run_command("plan out").exit_code == 0
    expect picture("stage-0").contains(">walnut 10 mm</text>")
    expect picture("board").contains(`fill='#f1dfb8' d='M60,76 900,76 900,244 60,244Z'`)
    expect picture("board").contains(`fill='#54382a' d='M60,244 900,244 900,328 60,328Z'`)
  })
}

test "a wood is drawn in the color that the plan gives it" with scenarios {
  with_plan(stripes + "wood ebony #000a0B\nstrip ebony 5", () => {
    expect run_command("plan out").exit_code == 0
    expect picture("board").contains("fill='#000a0b'")
  })
}

test "a wood's name can't add markup" with scenarios {
  with_plan(stripes + "wood <b>& #123456\nstrip <b>& 5", () => {
    expect run_command("plan out").exit_code == 0
    expect picture("stage-0").contains("&lt;b&gt;&amp;") and not picture("stage-0").contains("<b>")
  })
}

test "a round's picture shows each cut, each slice's number and the trim" with scenarios {
  with_plan(stripes + "cut 10 at 30 into 3", () => {
    expect run_command("plan out").exit_code == 0
    expect picture("stage-1").count("fill='#1f7ac2'") == 4
    expect picture("stage-1").count("<circle") == 3
    expect picture("stage-1").count("stroke='#1f7ac2'") == 1
    expect not picture("stage-0").contains("#1f7ac2")
  })
}

test "the picture lists the slides too, and their fractions add up exactly" with scenarios {
  slides = "slide 1-2 left 1/3\n".repeat(3) + "slide 1 right 1\nslide 3 right 2/3"
  with_plan(stripes + "cut 20\n{slides}", () => {
    line = "Slide: slice 2 left 1 mm, slice 3 right 0.66 mm"
    expect run_command("plan out").stdout.contains("\n  {line}\n")
    expect picture("stage-1").contains(">{line}</text>")
  })
}

test "a picture's long \"Slide\" line breaks after a comma, and the cut list's doesn't"
    with scenarios {
  text = """
    units in
    kerf 1/8
    length 24
    strip oak 6
    cut 2 into 6
    slide 1-4 right 1/2
    slide 5 right 1 3/4
    """
  stdout = """
    Stage 0: Glue 1 strip, each 24 in long
      oak  6 in
      Panel: 24 x 6 in

    Stage 1: Saw 6 slices, each 2 in wide, across the panel
      slice 1  as-cut
      slice 2  as-cut
      slice 3  as-cut
      slice 4  as-cut
      slice 5  as-cut
      slice 6  as-cut
      Slide: slice 1 right 1/2 in, slice 2 right 1/2 in, slice 3 right 1/2 in, slice 4 right 1/2 in, slice 5 right 1 3/4 in
      Joints: 100.0% lined up
      Panel: 4 1/4 x 12 in

    Board: 4 1/4 x 12 in
    Wood: 35.4% board, 59.7% offcuts, 4.9% sawdust

    """
  with_plan(text, () => {
    expect run_command("plan out") == CommandResult { stdout }
    expect picture("stage-1").contains(" slice 4 right 1/2 in,</text>")
    expect picture("stage-1").contains(">slice 5 right 1 3/4 in</text>")
  })
}

test "a picture's long \"Offcuts\" line keeps each slice with its number" with scenarios {
  with_plan(stripes + "cut 1\norder 1-3", () => {
    expect run_command("plan out").exit_code == 0
    expect not picture("stage-1").contains("slice</text>")
  })
}

test "no entry is split in a picture, however many slides and offcuts there are" (seed: u32)
    with scenarios {
  var rng = random.new(seed)
  glued = rng.between(1, 40)
  var text = "units {["in", "mm"][rng.below(2)]}\nkerf 1\nlength 999\nstrip oak 30000\n"
    + "cut 2 into {glued + rng.below(120)}\norder 1-{glued}\n"
  for slice in 1..=glued {
    size = "{rng.below(10.pow(rng.below(5)))} {rng.between(1, 8)}/{rng.between(8, 9)}"
    text.add("slide {slice} {["left", "right"][rng.below(2)]} {size}\n")
  }

  with_plan(text, () => {
    listed = cut_lists.sections(run_command("plan out").stdout)[1]
    drawings.check_entries(listed[glued + 1..], picture("stage-1"))
  })
}
