import ./helpers { slab }
import ./lengths { Ruler }
import ./panels { Panel }
import ./plan { Cut }
import ./slicing

fn sides_of_slice(cut: Cut) -> Sides {
  panel = Panel {
    length: 100_000,
    width: 4000,
    thickness: 1,
    pieces: slab(100_000, [1000, 2000, 1000]).pieces,
  }

  sawn = slicing.slice(panel, cut, 100, 1) else panic("it fits")
  Sides.of(sawn.slices[0], Ruler(:millimeter, []))
}

test "crosscut slices match everywhere, or just in the middle if one's ends are swapped" {
  sides = sides_of_slice(Cut { width: 500 })
  expect matched_length(sides, sides.lying(each(:as_cut, :flipped)), 4000) == 4000
  expect matched_length(sides, sides.lying(each(:turned, :tumbled)), 4000) == 2000
  expect matched_length(sides, sides, 3001) == 3001
}

test "slanted stripes miss each other, until one slice is flipped" {
  sides = sides_of_slice(Cut { width: 500, angle: 45.0 })
  expect matched_length(sides, sides, 5000) == 5000 - 2 * 500
  expect matched_length(sides, sides.lying(:flipped), 5000) == 5000
}

test "a side that lies on a glue line has the wood that's inside the slice" {
  sides = sides_of_slice(Cut { width: 1000, direction: :along })
  expect sides.bottom == [Stripe { start: -50_000, end: 50_000, wood: 0 }]
}
