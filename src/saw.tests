fn square(length: Size) -> Stock { Stock { length, is_rough: false } }
fn rough(length: Size) -> Stock { Stock { length, is_rough: true } }

// One letter for each unit of length, including where a cut hangs past an end.
fn band_letters(layout: Layout?) -> Text {
  bands = layout?.bands else return "no fit"
  bands.map(band => band.part.name[..1].repeat(band.end - band.start)).join("")
}

test "slices are a blade apart, and the rest is scrap" {
  expect band_letters(square(13).slice(2, 3, 2)) == "kkkcckkkccsss"
  expect band_letters(rough(13).slice(2, 3, 2)) == "cckkkcckkkccs"
  expect band_letters(square(13).slice(2, 3, 4)) == "no fit"
}

test "the last cut may hang past a square end, but not a rough one" {
  expect band_letters(square(7).slice(2, 3, 2)) == "no fit"
  expect band_letters(square(8).slice(2, 3, 2)) == "kkkcckkk"
  expect band_letters(square(9).slice(2, 3, 2)) == "kkkcckkkcc"
  expect band_letters(square(10).slice(2, 3, 2)) == "kkkcckkkcc"
  expect band_letters(rough(each(10, 11)).slice(2, 3, 2)) == "no fit"
  expect square(10).slice(2, 3, Int.max_value()) is none
}

test "a trim is centered, and only a rough end needs room for the blade" {
  expect band_letters(square(10).trim(2, 4)) == "scckkkkccs"
  expect band_letters(square(7).trim(2, 4)) == "cckkkkcc"
  expect band_letters(square(5).trim(2, 4)) == "kkkkcc"
  expect band_letters(square(4).trim(2, 4)) == "kkkk"
  expect band_letters(square(3).trim(2, 4)) == "no fit"
  expect band_letters(rough(8).trim(2, 4)) == "cckkkkcc"
  expect band_letters(rough(7).trim(2, 4)) == "no fit"
  expect (rough(8).largest_trim(2), square(8).largest_trim(2)) == (4, 8)
}
