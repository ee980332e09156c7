import random

fn score(flips: [Flip], joints: [Joint]) -> Int {
  var total = -flips.sum(flip => effort(flip))
  for at, joint in joints { total += joint.matched(flips[at], flips[at + 1]) }
  total
}

// Tries every way of laying the slices that aren't pinned.
fn best_score(pins: [Flip?], joints: [Joint]) -> Int {
  var best = Int.min_value()
  for code in 0..4.pow(pins.size) {
    flips = List.filled_by(pins.size, at => pins[at] else Flip.all[code / 4.pow(at) % 4])
    best = max(best, score(flips, joints))
  }

  best
}

type FewPins = List<Flip?> where 1 <= it.size <= 5

test "no other flips do better than the suggested ones" (pins: FewPins, seed: u32) {
  var rng = random.new(seed)
  joints = List.filled_by(pins.size - 1, _ => Joint.measure((_, _) => 1000 * rng.below(20)))
  expect score(suggest(pins, joints), joints) == best_score(pins, joints)
}

test "a flip that gains nothing but rounding isn't suggested" {
  joint = Joint.measure((above, below) => if above == below { 1_000_000 } else { 1_000_002 })
  expect suggest([none, none, none], [joint, joint]) == [:as_cut, :as_cut, :as_cut]
}

test "a pin holds however much a flip would gain" {
  joint = Joint.measure((above, below) => if above == below { 1_000_000_000 } else { 0 })
  expect suggest([:as_cut, :turned, none], [joint, joint]) == [:as_cut, :turned, :turned]
}
