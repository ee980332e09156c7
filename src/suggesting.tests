import random

fn total_matched(flips: [Flip], joints: [Joint]) -> Int {
  var total = 0
  for at, joint in joints { total += joint.matched(flips[at], flips[at + 1]) }
  total
}

fn score(flips: [Flip], joints: [Joint]) -> Int {
  total_matched(flips, joints) - flips.sum(flip => cost(flip))
}

// Every way of laying the slices that aren't pinned.
fn all_ways(pins: [Flip?]) -> List<List<Flip>> {
  List.filled_by(4.pow(pins.size), code => {
    List.filled_by(pins.size, at => pins[at] else Flip.all[code / 4.pow(at) % 4])
  })
}

fn best_score(pins: [Flip?], joints: [Joint]) -> Int {
  all_ways(pins).map(flips => score(flips, joints)).max() else panic("there's a way")
}

type FewPins = List<Flip?> where 1 <= it.size <= 5

test "no other flips do better than the suggested ones" (pins: FewPins, seed: u32) {
  var rng = random.new(seed)
  joints = List.filled_by(pins.size - 1, _ => Joint.measure((_, _) => 1000 * rng.below(20)))
  expect score(suggest(pins, joints), joints) == best_score(pins, joints)
}

// Its lengths are a few whole millimeters, so that many ways tie.
fn exact_joint(edit rng: random.Rng) -> Joint { Joint.measure((_, _) => 1_000_000 * rng.below(3)) }

fn Joint.with_rounding(self, edit rng: random.Rng) -> Joint {
  Joint.measure((above, below) => @matched(above, below) + rng.below(100))
}

test "of the ways that line up most, the simplest is suggested, and then the topmost row decides" (
  pins: FewPins,
  seed: u32,
) {
  var rng = random.new(seed)
  joints = List.filled_by(pins.size - 1, _ => exact_joint(edit rng))
  first = all_ways(pins).min_by(flips => {
    moves = flips.sum(flip => [0, 10, 11, 12][Int(flip)])
    (-total_matched(flips, joints), moves, flips.map(flip => Int(flip)))
  })

  expect suggest(pins, joints.map(joint => joint.with_rounding(edit rng))) == first
}

test "rounding that adds up over a long round doesn't change its flips" (seed: u32) {
  var rng = random.new(seed)
  exact = List.filled_by(rng.between(1, 4), _ => exact_joint(edit rng))
  rounded = exact.map(joint => joint.with_rounding(edit rng))
  pins: List<Flip?> = List.filled(rng.between(2, 300), none)
  expect suggest(pins, List.filled_by(pins.size - 1, at => rounded[at % rounded.size]))
    == suggest(pins, List.filled_by(pins.size - 1, at => exact[at % exact.size]))
}

test "a flip that gains nothing but rounding isn't suggested" {
  joint = Joint.measure((above, below) => if above == below { 1_000_000 } else { 1_000_002 })
  expect suggest([none, none, none], [joint, joint]) == [:as_cut, :as_cut, :as_cut]
}

test "a pin holds however much a flip would gain" {
  joint = Joint.measure((above, below) => if above == below { 1_000_000_000 } else { 0 })
  expect suggest([:as_cut, :turned, none], [joint, joint]) == [:as_cut, :turned, :turned]
}
