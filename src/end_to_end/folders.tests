// Which files a run removes, replaces and leaves alone. test/folders.py tries a real disk.
import random
import server/scenarios {
  CommandResult, check_concurrent, main_host, read_file, run_command, write_file,
}
import ../main { old_picture, picture, stripes, with_plan }

const my_drawing = """
  <svg xmlns="http://www.w3.org/2000/svg" width="300" height="200">
  <circle cx="40" cy="40" r="12"/>
  </svg>

  """

fn refusal(name: Str) -> CommandResult {
  stderr = "slice-flip-glue: {name} in the folder wasn't drawn by this program, "
    + "so move it or use another folder\n"
  CommandResult { exit_code: 2, stderr }
}

fn all_files() -> Map<Text, List<u8>> { main_host().edit_disk(disk => copy disk.files) }

test "earlier pictures are removed, and other files are left alone" with scenarios {
  with_plan(stripes, () => {
    others = ["out/stage-07.svg", "out/7.svg", "out/stage-7", "out/notes.txt"]
    for name in others { write_file(name, "mine") }
    write_file("out/stage-7.svg", old_picture)
    expect run_command("plan out").exit_code == 0
    expect read_file("out/stage-7.svg") is none
    expect others.all(name => read_file(name) == "mine")
  })
}

test "an empty picture is cleared, and my drawing with another name is kept" with scenarios {
  with_plan(stripes, () => {
    alone = run_command("plan fresh")
    write_file("out/handle.svg", my_drawing)
    write_file("out/stage-5.svg", "")
    expect run_command("plan out") == CommandResult { stdout: alone.stdout }
    expect picture("handle") == my_drawing and read_file("out/stage-5.svg") is none
  })
}

test "my own drawing with a picture's name is kept, and the run is refused" with scenarios {
  (cut, name) = each(("cut 30", "board.svg"), ("cut 2 into 4", "stage-77.svg"))
  with_plan("units in\nkerf 1/8\nlength 24\nstrip oak 4\nstrip walnut 2\n{cut}\n", () => {
    write_file("out/{name}", my_drawing)
    before = all_files()
    run = run_command("plan out")
    expect read_file("out/{name}") == my_drawing
    expect run == refusal(name) and all_files() == before
  })
}

test "on a disk that ignores case, my own Board.svg isn't replaced" with scenarios {
  with_plan(stripes, () => {
    main_host().edit_disk(disk => { disk.ignores_case = true })
    write_file("out/Board.svg", my_drawing)
    before = all_files()
    expect run_command("plan out") == refusal("board.svg") and all_files() == before
  })
}

test "a picture never replaces the plan, and the plan is never cleared as one" with scenarios {
  name = each("board", "stage-3")
  stderr = "slice-flip-glue: a picture would replace the plan, so rename the plan\n"
  with_plan(stripes, () => {
    write_file("out/{name}.svg", stripes)
    before = all_files()
    expect run_command("out/{name}.svg out") == CommandResult { exit_code: 2, stderr }
    expect picture(name) == stripes and all_files() == before
  })
}

// A drawing, noise, or a picture whose first three lines are a little off.
fn someone_elses(edit rng: random.Rng) -> List<u8> {
  (ours, theirs) = [
    ("<svg", "<?xml version=\"1.0\"?>\n<svg"),
    ("960", "961"),
    ("960 556", "960 557"),
    ("556", "100%"),
    ("sans-serif", "serif"),
    ("<title>Board", "<desc>Board"),
    ("mm</title>", "mm</title><circle r='9'/>"),
    ("#fbf9f4", "#ffffff"),
  ][rng.below(8)]

  match rng.below(6) {
    0 => copy my_drawing.bytes
    1 => List.filled_by(rng.between(1, 3000), _ => u8(rng.below(256)))
    2 => copy old_picture.bytes[..rng.between(1, 190)]
    3 => copy "\n".repeat(rng.between(1, 4)).bytes
    else => old_picture.replace(ours, theirs).into_bytes()
  }
}

test "whatever the folder holds, only the program's own pictures are removed or replaced" (
  seed: u32,
) with scenarios {
  var rng = random.new(seed)
  (ending, exit_code) = [("cut 20", 0), ("cut 200", 1), ("trim 200 x 1", 1)][rng.below(3)]
  with_plan(stripes + ending, () => {
    var cleared = List<Text>(), in_the_way = List<Text>()
    for name in ["board.svg", "stage-0.svg", "stage-1.svg", "stage-{rng.between(2, 999)}.svg"] {
      kind = rng.below(6)
      if kind == 0 { continue }
      write_file("out/{name}", match kind {
        1 => someone_elses(edit rng)
        2 => []
        else => copy old_picture.bytes
      })

      if kind == 1 { in_the_way.push(name) } else { cleared.push("out/{name}") }
    }

    for name in ["handle.svg", "stage-01.svg", "board.svg.bak", "older/board.svg"] {
      write_file("out/{name}", ["", old_picture, my_drawing][rng.below(3)])
    }

    alone = run_command("plan fresh")
    var expected = all_files()
    run = run_command("plan out")
    if in_the_way.is_empty() {
      expect run == alone and run.exit_code == exit_code
      expected.retain((path, _) => not cleared.has(path))
      for path, drawn in copy expected {
        if path.strip_prefix("fresh/") is some(name) { expected["out/{name}"] = drawn }
      }
    } else {
      expect in_the_way.any(name => run == refusal(name))
    }

    expect all_files() == expected
  })
}

test "if the disk fails, it exits with 3 and leaves no old picture beside a new one"
    with scenarios {
  names = ["out/board.svg", "out/stage-0.svg", "out/stage-1.svg"]
  with_plan(stripes, () => {
    for name in names { write_file(name, old_picture) }
    changes = each(0..12)
    main_host().edit_disk(disk => { disk.failing_changes = [changes] })
    run = run_command("plan out")
    left = names.filter_map(name => read_file(name))
    expect left.all(text => text == old_picture)
      or left.all(text => text != old_picture and text.ends_with("</svg>\n"))
    if left.size == 2 and not left.has(old_picture) {
      expect run.exit_code == 0
    } else {
      expect (run.exit_code, run.stdout) == (3, "")
    }
  })
}

test "two runs at once leave the pictures of just one plan" with scenarios {
  (first, second) = each(("plan", "longer"), ("longer", "plan"))
  with_plan(stripes, () => {
    write_file("longer", stripes + "cut 20")
    check_concurrent("{first} out", "{second} out")
  })
}

test "a folder can be written as out/." with scenarios {
  text = """
    units in
    kerf 1/8
    length 24
    strip oak 4
    strip walnut 2
    cut 2 into 4
    """
  stdout = """
    Stage 0: Glue 2 strips, each 24 in long
      oak     4 in
      walnut  2 in
      Panel: 24 x 6 in

    Stage 1: Saw 4 slices, each 2 in wide, across the panel
      slice 1  as-cut
      slice 2  as-cut
      slice 3  as-cut
      slice 4  as-cut
      Joints: 100.0% lined up
      Panel: 6 x 8 in

    Board: 6 x 8 in
    Wood: 33.3% board, 64.6% offcuts, 2.1% sawdust

    """
  with_plan(text, () => {
    expect run_command("plan out/.") == CommandResult { stdout }
    expect picture("board").contains("Board: 6 x 8 in")
  })
}

test "a folder is made, cleared and guarded however its path is written" with scenarios {
  (start, inside) =
    each(("out", "out/"), ("./a/b", "a/b/"), ("a/./b", "a/b/"), (".", ""), ("../here", ""))
  folder = start + each("", "/", "/.", "/./", "//.", "/./.")
  with_plan(stripes, () => {
    plain = run_command("plan plain")
    if each(false, true) { write_file("{inside}stage-7.svg", old_picture) }
    expect run_command("plan {folder}") == plain
    expect read_file("{inside}board.svg") == read_file("plain/board.svg")
    expect read_file("{inside}stage-7.svg") is none

    write_file("{inside}board.svg", my_drawing)
    expect run_command("plan {folder}") == refusal("board.svg")
  })
}
