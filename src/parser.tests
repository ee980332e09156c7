const heading = "units mm\nkerf 3\nlength 100\n"

// What's wrong with a plan that has these lines from line 4 on.
fn complaint(lines: Str) -> Text {
  _ = parse(heading + lines) catch mistake { return "{mistake.line else 0}: {mistake.message}" }
  "nothing"
}

test "strips are read in order, with their woods" {
  read = parse(
    "\u{feff}# A plan\r\nunits in\r\nkerf 1/8  # thin\n\nlength 10\n"
      + "wood teak #A0522d # mine\n strip maple 1 1/2\nstrip teak 1\nstrip maple .5"
  )

  expect (read.ruler.unit, read.kerf, read.length) == (:inch, 3_175_000, 254_000_000)
  expect read.woods
    == [Wood { name: "teak", color: 0xa0522d }, Wood { name: "maple", color: 0xf1dfb8 }]
  expect read.strips.map(strip => (strip.wood, strip.width))
    == [(1, 38_100_000), (0, 25_400_000), (1, 12_700_000)]
}

type Ending = lf | cr | cr_lf
type Filler = blank | comment | strip | strip_and_comment

test "every line is read and counted, however each of them ends" (lines: List<(Filler, Ending)>) {
  var text = "strip oak 1\n", strips = 1
  for (filler, ending) in lines {
    if filler is :strip | :strip_and_comment { strips += 1 }
    text.add(match filler {
      // With nothing between them, a CR and an LF would be one ending.
      :blank => if text.ends_with("\r") and ending is :lf { " " } else { "" }
      :comment => "# a note"
      :strip => "strip oak 1"
      :strip_and_comment => "strip oak 1 # a note"
    })

    text.add(match ending {
      :lf => "\n"
      :cr => "\r"
      :cr_lf => "\r\n"
    })
  }

  expect parse(heading + text).strips.size == strips
  expect complaint(text + "kerf 2") == "{5 + lines.size}: \"kerf\" was already given"
}

test "a well-known wood can be given another color before it's used" {
  expect parse(heading + "wood oak #000001\nstrip oak 1").woods == [Wood { name: "oak", color: 1 }]
  expect complaint("strip oak 1\nwood oak #000001") == "5: oak already has a color"
}

test "nothing that the result depends on is assumed" {
  expect parse("") fails Mistake { line: none, message: "the plan has no \"units\" line" }
  expect parse("units in\nlength 1") fails Mistake { message: "the plan has no \"kerf\" line", .. }
  expect parse("units in\nkerf 1") fails Mistake { message: "the plan has no \"length\" line", .. }
  expect complaint("") == "0: the plan has no \"strip\" line"
  expect parse("units cm") fails Mistake { message: "expected in or mm, but found \"cm\"", .. }
  expect parse("kerf 1") fails Mistake { line: some(1), .. }
}

test "a mistake in the strips is reported with its line" {
  expect complaint("plank oak 1").starts_with("4: expected one of units, kerf,")
  expect complaint("kerf 2") == "4: \"kerf\" was already given"
  expect complaint("strip oak") == "4: expected a length"
  expect complaint("strip oak 0").starts_with("4: \"0\" isn't a length")
  expect complaint("strip oak 1 wide") == "4: expected the end of the line, but found \"wide\""
  expect complaint("strip elm 1").starts_with("4: elm has no color yet")
  expect complaint("wood elm red") == "4: expected a color like #8f231c, but found \"red\""
  expect complaint("wood elm {each("#fff", "#0000000")}").starts_with("4: expected a color")
  expect complaint("wood e\u{1b}m #000000").starts_with("4: a wood's name can't")
  expect complaint("strip oak 1000000\nstrip oak 1") == "5: the strips add up to over a kilometer"
}

fn last_round(lines: Str) -> Round {
  parse("{heading}strip oak 1\n{lines}").rounds.last() else panic("there's a cut")
}

test "a cut is straight across, into as many slices as fit, unless it says otherwise" {
  expect last_round(each("cut 2", "cut 2 across"))
    == Round { line: 5, cut: Cut { width: 2_000_000 } }
  expect last_round("cut 9\ncut 1 1/2 along at -22.5 into 4")
    == Round { line: 6, cut: Cut { width: 1_500_000, direction: :along, angle: -22.5 }, count: 4 }
}

test "a mistake in a cut is reported" {
  expect complaint("cut 1 at {each("90", "-90", "nan", "--1")}").starts_with("4: expected an angle")
  expect complaint("cut 1 into {each("0", "2.5", "9".repeat(30))}")
    .starts_with("4: expected a count")
  expect complaint("cut 1\nstrip oak 1") == "5: strips have to come before the first cut or trim"
}

test "an order belongs to the cut above it" {
  expect last_round("cut 1\norder 9\ncut 1\norder 2-1 odd").order
    == Selection { line: 8, groups: [:run(2, 1), :odd] }
  expect complaint("order 1") == "4: there are no slices before the first cut"
  expect complaint("cut 1\norder").starts_with("5: expected slices like")
  expect complaint("cut 1\norder 1\norder 2") == "6: \"order\" was already given"
  expect complaint("cut 1 into 3\norder 4-1") == "5: there's no slice 4, since the cut makes 3"
}

test "a pin keeps a slice as it was cut, unless it says otherwise" {
  expect last_round("cut 1\npin 1\npin even 3 tumbled").pins.map(pin => pin.flip)
    == [:as_cut, :tumbled]
  expect complaint("cut 1\npin 1 over").starts_with("5: expected as-cut, flipped,")
}

test "a round can have several slides, each with its slices, its side and its size" {
  expect last_round(
    "cut 1\nslide 9 left 9\ncut 1\nslide even right 1 1/2\nslide 3 1-2 left .25"
  ).slides
    == [
      Slide { slices: Selection { line: 8, groups: [:even] }, side: :right, size: 1_500_000 },
      Slide {
        slices: Selection { line: 9, groups: [:run(3, 3), :run(1, 2)] },
        side: :left,
        size: 250_000,
      },
    ]
}

test "a mistake in a slide is reported" {
  expect complaint("slide 1 left 1") == "4: there are no slices before the first cut"
  expect complaint("cut 1 into 3\nslide 4 left 1") == "5: there's no slice 4, since the cut makes 3"
  expect complaint("cut 1\nslide {each("", "left 1", "0 left 1")}")
    .starts_with("5: expected slices like")
  expect complaint("cut 1\nslide 1 {each("", "2", "up 1", "1/2 left")}")
    .starts_with("5: expected left or right")
  expect complaint("cut 1\nslide 1 left") == "5: expected a length"
  expect complaint("cut 1\nslide 1 left {each("0", "-1", "1000001")}").contains("isn't a length")
  expect complaint("cut 1\nslide 1 left 1 right 1").starts_with("5: expected the end of the line")
}

test "a trim belongs to the glue-up above it" {
  expect last_round("trim 9 x 9\ncut 1\ntrim 1 1/2 x 1/2").sizing.trim
    == Trim { line: 7, length: 1_500_000, width: 500_000 }
  expect complaint("trim 1 1").starts_with("4: expected an x between")
  expect complaint("trim 1 x 1\ntrim 1 x 1") == "5: \"trim\" was already given"
  expect complaint("cut 1\ntrim 1 x 1\ntrim 1 x 1") == "6: \"trim\" was already given"
  expect complaint("trim 1 x 1\nstrip oak 1").starts_with("5: strips have to come before")
}

test "a thickness is optional, and can be given once, anywhere" {
  expect parse(heading + "strip oak 1").thickness is none
  lines = each("thickness 1 1/2\nstrip oak 1", "strip oak 1\ncut 1\nthickness 1.5")
  expect parse(heading + lines).thickness == 1_500_000
  expect complaint("thickness 1\ncut 1\nthickness 1") == "6: \"thickness\" was already given"
  expect complaint("thickness 0").starts_with("4: \"0\" isn't a length")
}

test "a flatten belongs to the glue-up above it, which has one at most" {
  read =
    parse(heading + "strip oak 1\nflatten to 2\ncut 1\ntrim 1 x 1\nflatten to 1 1/2\nthickness 3")
  expect read.slab_sizing.flatten == Flatten { line: 5, thickness: 2_000_000 }
  expect read.rounds[0].sizing.flatten == Flatten { line: 8, thickness: 1_500_000 }
  expect complaint("flatten 1") == "4: expected \"to\" and a thickness, but found \"1\""
  expect complaint(each("", "cut 1") + "\nflatten to 2\nflatten to 1")
    == "6: \"flatten\" was already given"
  expect complaint("strip oak 1\nflatten to 1\nstrip oak 1")
    == "6: strips have to come before \"flatten\""
}

test "a flatten needs a thickness" {
  expect complaint("strip oak 1\nflatten to 2\ncut 1\nflatten to 1")
    == "5: \"flatten\" needs a \"thickness\" line in the plan"
}

test "a straight cut across can be on end, after any straight cuts along" {
  earlier = each("", "cut 2 along\n", "cut 2 along at -0\ncut 1 along\n")
  cut = each("cut 1 1/2 on end", "cut 1.5 across at 0 into 3 on end")
  expect last_round("{earlier}{cut}\nthickness 1").cut == Cut { width: 1_500_000, is_on_end: true }
}

test "any other cut on end is a mistake" {
  expect complaint("thickness 1\ncut 1 {each("along", "at 0.001", "along at 30")} on end")
    == "5: only a straight cut across can be on end"

  earlier = each("cut 2", "cut 2 on end", "cut 2 along at 1")
  expect complaint("thickness 1\n{earlier}\ncut 2 along\ncut 1 on end")
    == "7: slices can be on end only if every earlier cut is straight along, and line 5's isn't"

  expect complaint("cut 1 on edge") == "4: expected \"end\" after \"on\", but found \"edge\""
  expect complaint("cut 1 on end into 2").starts_with("4: expected the end of the line")
}

// The length that's picked, or else what's wrong. The length is on line 3.
fn picked(unit: Str, lines: Str) -> Text {
  read = parse("units {unit}\nkerf 1/7\nlength auto{lines}") catch mistake {
    return "{mistake.line else 0}: {mistake.message}"
  }

  read.ruler.show(read.length)
}

test "an automatic length is in exact sixteenths or millimeters, whatever the other fractions" {
  expect picked("in", "\nstrip oak 1\ncut 1/3 into 2") == "13/16 in"
  expect picked("in", "\nstrip oak 1\ncut 3/7 into 2") == "1 in"
  expect picked("in", " plus 1 1/3\nstrip oak 1\ncut 3/7 into 2") == "2.3333 in"
  expect picked("mm", "\nstrip oak 1\ncut 10 into 2") == "21 mm"
}

test "an automatic length needs a first cut across with a count, and strips with no trim" {
  rounds = each("", "cut 1", "cut 1 along into 2", "cut 1\norder 1-2\ncut 1 into 2")
  expect picked("mm", "\nstrip oak 9\n{rounds}").starts_with("3: \"length auto\" needs a first cut")
  expect picked("mm", "\nstrip oak 9\ntrim 9 x 9\ncut 1 into 2")
    == "3: with \"length auto\", the strips can't have a trim"
  expect picked("mm", " plus") == "3: expected a length"
  expect picked("mm", "\nlength 5") == "4: \"length\" was already given"
}

test "an automatic length can be up to a kilometer" {
  expect picked("mm", " plus 999999\nstrip oak 9\ncut 1 into 1") == "1000000 mm"
  expect picked("in", "\nstrip oak 9\ncut 39370 1/16 into 1") == "39370 1/16 in"

  (unit, spare, cut) = each(
    ("mm", " plus 999999.01", "1 into 1"),
    ("in", "", "39370.07 into 1"),
    ("mm", "", "1 at 89.9999 into 1"),
    ("mm", "", "1 into {Int.max_value()}"),
  )

  expect picked(unit, "{spare}\nstrip oak 9\ncut {cut}")
    == "3: the strips would be over a kilometer long"
}
