import random

test "straight slices need their widths and the cuts between them, up to the next mark" {
  demand = Demand { slab_width: 500, kerf: 3, cut: Cut { width: 20 }, count: 4 }
  expect demand.strip_length(1, 0, 1000) == 89
  expect demand.strip_length(10, 0, 1000) == 90
  expect demand.strip_length(10, 7, 1000) == 97
  expect demand.strip_length(100, 0, 1000) == 100
}

test "the length can be the longest, with its spare, and no more" {
  demand = Demand { slab_width: 500, kerf: 3, cut: Cut { width: 20 }, count: 4 }
  expect demand.strip_length(10, 0, 90) == 90 and demand.strip_length(10, 0, 89) is none
  expect demand.strip_length(10, 7, 97) == 97 and demand.strip_length(10, 8, 97) is none
  expect Demand { ..demand, count: Int.max_value() }.strip_length(1, 0, 1000) is none
}

test "at any size and angle, the slices can be sawn from that length, but not from a mark less" (
  seed: u32,
) {
  var rng = random.new(seed)
  sizes = List.filled_by(5, _ => rng.between(1, 10.pow(rng.between(0, 11))))
  (slab_width, kerf, mark, spare) = (sizes[0], sizes[1], sizes[2], sizes[3])
  angle = [0.0, 1e-7, -30.0, 60.0, 89.9999, 179.0 * (rng.float() - 0.5)][rng.below(6)]
  cut = Cut { width: sizes[4], angle }
  demand = Demand { slab_width, kerf, cut, count: rng.between(1, 9) }

  longest = 1_000_000_000_000
  shortest = demand.strip_length(mark, 0, longest)
  (length, fits) = match shortest {
    none => (longest / mark * mark, false)
    some(found) => match each(0..3) {
      0 => (Int(found), true)
      1 => (Int(demand.strip_length(mark, spare, 2 * longest) else panic("there's room")), true)
      else => (found - mark, false)
    }
  }

  if length == 0 { return }
  panel = Panel { length, width: slab_width, thickness: 1, pieces: [] }
  expect (slicing.slice(panel, cut, kerf, demand.count) is not none) == fits
}
