// Finds the flips that line up the most wood over all of a glue-up's joints. A joint depends only
// on the two slices beside it, so dynamic programming gives the best answer and not just a good
// one.
import ./flips { Flip }
import ./joints { Joint }

part proofs/suggesting

// Scores that differ by up to this many nanometers for each slice are tied. Rounding adds up from
// joint to joint, so no fixed amount would do for a long round.
const tie = 100

// What a flip has to gain, in nanometers. It's far too little to see, and less for a simpler move.
table cost(flip: Flip) -> Int {
  :as_cut  => 0
  :flipped => 1000
  :turned  => 1100
  :tumbled => 1200
}

// What README.md promises, in nanometers. The claims have their own copy of these figures, so that
// they fail if `tie` or a `cost` is raised.
spec fn promised_tie() -> Int { 100 }  // 0.0001 mm

spec fn promised_cost(flip: Flip) -> Int {
  match flip {
    :as_cut => 0
    :flipped => 1000  // 0.001 mm
    :turned => 1100   // 0.0011 mm
    :tumbled => 1200  // 0.0012 mm
  }
}

// The most that's given up for each slice is 0.0013 mm, which is the highest cost plus a tie.
spec fn promised_shortfall() -> Int { promised_cost(:tumbled) + promised_tie() }

claim every flip: Flip { cost(flip) == promised_cost(flip) }

spec fn allows(pin: Flip?, flip: Flip) -> Bool { pin is none or pin == flip }

spec fn keeps_pins(flips: [Flip], pins: [Flip?]) -> Bool {
  flips.size == pins.size and every at, pin in pins { allows(pin, flips[at]) }
}

spec fn is_between_blanks(at: Int, joints: [Joint]) -> Bool {
  (if joints.get(at - 1) is some(above) { above.is_blank() })
    and (if joints.get(at) is some(below) { below.is_blank() })
}

spec fn joint_above(at: Int, joints: [Joint]) -> Joint { joints.get(at - 1) else Joint.blank() }

// The length that lines up above a slice and from there down, if the one above it lies as `above`.
spec fn lined_up_from(at: Int, above: Flip, flips: [Flip], joints: [Joint]) -> Int {
  decreases flips.size - at

  flip = flips.get(at) else return 0
  joint_above(at, joints).matched(above, flip) + lined_up_from(at + 1, flip, flips, joints)
}

spec fn cost_from(at: Int, flips: [Flip]) -> Int {
  decreases flips.size - at
  claim 0 <= result <= promised_cost(:tumbled) * max(flips.size - at, 0)

  flip = flips.get(at) else return 0
  cost(flip) + cost_from(at + 1, flips)
}

spec fn lined_up(flips: [Flip], joints: [Joint]) -> Int { lined_up_from(0, :as_cut, flips, joints) }

spec fn total_score(flips: [Flip], joints: [Joint]) -> Int {
  lined_up(flips, joints) - cost_from(0, flips)
}

spec fn is_nearly_best(flips: [Flip], pins: [Flip?], joints: [Joint]) -> Bool {
  keeps_pins(flips, pins)
    and total_score(flips, joints) >= best_from(0, :as_cut, pins, joints) - promised_tie()
}

// Whether `flips` has the earlier way in the topmost row, from `at` down, where the two differ.
spec fn is_earlier_from(at: Int, flips: [Flip], others: [Flip]) -> Bool {
  decreases flips.size - at

  flip = flips.get(at) else return false
  other = others.get(at) else return false
  if flip == other { is_earlier_from(at + 1, flips, others) } else { Int(flip) < Int(other) }
}

// The order that settles a tie: fewer and simpler flips, and then the topmost row that differs.
spec fn is_preferred_from(at: Int, flips: [Flip], others: [Flip]) -> Bool {
  saved = cost_from(at, others) - cost_from(at, flips)
  saved > 0 or (saved == 0 and is_earlier_from(at, flips, others))
}

// How to lay a slice, and what comes of that from there down.
data Choice {
  flip: Flip = :as_cut,
  score: Int = 0,
  cost: Int = 0,
  best: Int = 0,  // the most that any way could have scored
}

// Of the ways that come within `slack` of the best, takes the one that costs least, and then
// the first. `below` has the next slice's choice, for each way that this one can lie.
fn choose(pin: Flip?, above: Flip, joint: Joint, below: [Choice; 4], slack: Int) -> Choice {
  claim is_right(result, pin, above, joint, below, slack)

  var options = below, best = Int.min_value()
  for flip in Flip.all {
    edit option = options[Int(flip)]
    gained = joint.matched(above, flip) - cost(flip)
    option = Choice {
      flip,
      score: option.score + gained,
      cost: option.cost + cost(flip),
      best: option.best + gained,
    }

    best = max(best, option.best)
  }

  if pin is some(pinned) { return options[Int(pinned)] }

  var chosen: Choice? = none
  for option in options {
    if option.score < best - slack { continue }
    if chosen is some(earlier) and earlier.cost <= option.cost { continue }
    chosen = Choice { ..option, best }
  }

  chosen else panic("the slices below were laid within less slack")
}

// There's a pin, or none, for each slice from the top down, and a joint below each but the last.
pub fn suggest(pins: [Flip?], joints: [Joint]) -> List<Flip> {
  require joints.size == pins.size - 1
  claim result.size == pins.size
  claim every at, pin in pins {
    if pin is some(pinned) { result[at] == pinned }
  }

  // A slice isn't moved if that can gain nothing.
  claim every at, pin in pins {
    if pin is none and is_between_blanks(at, joints) { result[at] is :as_cut }
  }

  // No other way of laying the slices, among those that keep to the pins, scores more than a tie.
  claim every other: List<Flip> {
    if keeps_pins(other, pins) {
      total_score(other, joints) <= total_score(result, joints) + promised_tie() * pins.size
    }
  }

  // So costs and ties together give up next to nothing of what could line up.
  claim every other: List<Flip> {
    if keeps_pins(other, pins) {
      lined_up(other, joints) <= lined_up(result, joints) + promised_shortfall() * pins.size
    }
  }

  // A way that's as good as the best, but for rounding, never loses to one that's later in order.
  claim every other: List<Flip> {
    if is_nearly_best(other, pins, joints) { not is_preferred_from(0, other, result) }
  }

  // A choice for each slice, and for each way that the one above it can lie.
  var choices = List.filled(pins.size + 1, [Choice {}; 4])
  for at in reverse 0..pins.size {
    // The choices are right from this slice down.
    invariant is_chosen_from(at, choices, pins, joints)

    joint = joints.get(at - 1) else Joint.blank()
    slack = tie * (pins.size - at)
    for above in Flip.all {
      choices[at][Int(above)] = choose(pins[at], above, joint, choices[at + 1], slack)
    }
  }

  var chosen = List<Flip>()
  for at in 0..pins.size {
    // Each slice takes the choice that was made for the way that the one above it lies.
    invariant chosen.size == at and takes_choices(chosen, choices)

    chosen.push(choices[at][Int(chosen.last() else Flip.as_cut)].flip)
  }

  proof choice_ties_with_best(0, :as_cut, choices, pins, joints)
  proof choices_add_up(0, chosen, choices, pins, joints)
  prove every other: List<Flip> {
    if keeps_pins(other, pins) {
      total_score(other, joints) <= total_score(chosen, joints) + tie * pins.size
    }
  } by {
    none_scores_more(0, :as_cut, other, pins, joints)
  }

  prove every other: List<Flip> {
    if is_nearly_best(other, pins, joints) { not is_preferred_from(0, other, chosen) }
  } by {
    no_tie_is_preferred(0, other, chosen, choices, pins, joints)
  }

  prove every at, pin in pins {
    if pin is none and is_between_blanks(at, joints) { chosen[at] is :as_cut }
  } by {
    idle_slice_stays(at, flip_above(at, chosen), choices, pins, joints)
  }

  chosen
}
