import ./helpers { sketch }
import ./parser

// Follows a plan in millimeters, with a blade that's 2 wide.
fn outcome_of(lines: Str) -> Outcome { follow(parser.parse("units mm\nkerf 2\n{lines}")) }

fn board_of(lines: Str, columns: Int, rows: Int) -> List<Text> {
  outcome = outcome_of(lines)
  sketch(outcome.board() else panic("the wood ran out"), columns, rows)
}

const two_stripes = "length 48\nstrip maple 10\nstrip walnut 10\n"

test "turning every other slice makes a checkerboard" {
  expect board_of(two_stripes + "cut 10\npin odd\npin even turned", 2, 4)
    == ["10", "01", "10", "01"]
}

test "each way of lying mirrors a slice as it would on the bench" {
  // This makes one slice with a different wood in each corner.
  corners = """
    length 22
    strip ash 10
    strip beech 10
    strip cherry 10
    strip oak 10
    cut 10
    pin 1
    pin 2 turned
    cut 20 into 1

    """
  expect board_of(corners + "pin 1", 2, 2) == ["03", "12"]
  expect board_of(corners + "pin 1 flipped", 2, 2) == ["12", "03"]
  expect board_of(corners + "pin 1 turned", 2, 2) == ["21", "30"]
  expect board_of(corners + "pin 1 tumbled", 2, 2) == ["30", "21"]
}

test "a pin follows its slice, wherever that's glued" {
  expect board_of(two_stripes + "cut 10\norder 3 1\npin 1\npin 2-3 turned", 2, 2) == ["01", "10"]
}

test "a slice can't be pinned in two ways" {
  expect outcome_of(two_stripes + "cut 10\npin all\npin 1\npin 3 turned") fails Mistake {
    line: some(9),
    message: "slice 3 is pinned another way on line 7",
  }
}

test "a trim keeps the middle of its glue-up, and the next round saws what's kept" {
  stripes = "length 50\nstrip ash 10\nstrip beech 10\nstrip cherry 10\ntrim 22 x 20\n"
  expect board_of(stripes, 1, 4) == ["0", "1", "1", "2"]
  expect board_of(stripes + "cut 10", 4, 2) == ["2110", "2110"]
  expect board_of(stripes + "cut 10\ntrim 10 x 20", 4, 2) == ["1111", "1111"]
}

test "slanted slices can be trimmed to any size up to the largest" {
  outcome = outcome_of("length 100\nstrip oak 30\ncut 10 at 45\ntrim {each(28.42, 28.0, 1.0)} x 30")
  expect outcome.shortage is none
}
