// Finds the flips that line up the most wood over all of a glue-up's joints. A joint depends only
// on the two slices beside it, so dynamic programming gives the best answer and not just a good
// one.
import ./flips { Flip }

part proofs/suggesting

// The length that lines up at one joint, for each way that its two slices can lie.
pub type Joint { lengths: [Int; 16] }

pub fn Joint.measure(matched: fn(Flip, Flip) -> Int) -> Joint {
  var lengths = [0; 16]
  for above in Flip.all {
    for below in Flip.all { lengths[4 * Int(above) + Int(below)] = matched(above, below) }
  }

  Joint { lengths }
}

// Nothing lines up in it, however its slices lie.
pub fn Joint.blank() -> Joint { Joint { lengths: [0; 16] } }

pub spec fn Joint.is_blank(self) -> Bool { @lengths == [0; 16] }

pub fn Joint.matched(self, above: Flip, below: Flip) -> Int {
  @lengths[4 * Int(above) + Int(below)]
}

// What a flip has to gain, in steps. It's far too little to see, but it's more than rounding
// can make up, and it settles ties in favor of the simpler move.
table effort(flip: Flip) -> Int {
  :as_cut  => 0
  :flipped => 1000
  :turned  => 1100
  :tumbled => 1200
}

claim every flip: Flip { 0 <= effort(flip) <= 1200 }

spec fn allows(pin: Flip?, flip: Flip) -> Bool { pin is none or pin == flip }

spec fn keeps_pins(flips: [Flip], pins: [Flip?]) -> Bool {
  flips.size == pins.size and every at, pin in pins { allows(pin, flips[at]) }
}

spec fn is_between_blanks(at: Int, joints: [Joint]) -> Bool {
  (if joints.get(at - 1) is some(above) { above.is_blank() })
    and (if joints.get(at) is some(below) { below.is_blank() })
}

// The length that lines up from one slice down, less the effort of laying those slices.
spec fn score_from(at: Int, flips: [Flip], joints: [Joint]) -> Int {
  decreases flips.size - at

  flip = flips.get(at) else return 0
  below = flips.get(at + 1) else return -effort(flip)
  joint = joints.get(at) else return -effort(flip)
  joint.matched(flip, below) - effort(flip) + score_from(at + 1, flips, joints)
}

fn best_flip(pin: Flip?, worth: fn(Flip) -> Int) -> Flip {
  if pin is some(pinned) { return pinned }
  var best = Flip.as_cut
  for flip in Flip.all {
    if worth(flip) > worth(best) { best = flip }
  }

  best
}

// There's a pin, or none, for each slice from the top down, and a joint below each but the last.
pub fn suggest(pins: [Flip?], joints: [Joint]) -> List<Flip> {
  require joints.size == pins.size - 1
  claim result.size == pins.size
  claim every at, pin in pins {
    if pin is some(pinned) { result[at] == pinned }
  }

  // A slice isn't moved if that can gain nothing.
  claim every at, pin in pins {
    if pin is none and is_between_blanks(at, joints) { result[at] is :as_cut }
  }

  // No other way of laying the slices, among those that keep to the pins, scores more.
  claim every other: List<Flip> {
    if keeps_pins(other, pins) {
      score_from(0, other, joints) <= score_from(0, result, joints)
    }
  }

  // For each slice and each way that it can lie, the best score from that slice down.
  var ahead = List.filled(pins.size, [0; 4])
  for at in reverse 0..pins.size {
    invariant ahead.size == pins.size
    invariant every row in at..pins.size {
      every flip: Flip { ahead[row][Int(flip)] == best_from(row, flip, pins, joints) }
    }

    for flip in Flip.all {
      var score = -effort(flip)
      if at < joints.size {
        next = best_flip(
          pins[at + 1],
          below => joints[at].matched(flip, below) + ahead[at + 1][Int(below)],
        )
        score += joints[at].matched(flip, next) + ahead[at + 1][Int(next)]
      }

      ahead[at][Int(flip)] = score
    }
  }

  var chosen = List<Flip>()
  for at, pin in pins {
    // The first slice lies in its best way, and no later choice has given any of that score up.
    invariant every row in 1..at {
      is_best_step(row, chosen[row - 1], chosen[row], pins, joints)
    }

    invariant if at > 0 {
      every flip: Flip {
        if allows(pins[0], flip) {
          best_from(0, flip, pins, joints) <= best_from(0, chosen[0], pins, joints)
        }
      }
    }

    choice = best_flip(pin, flip => {
      joined = if at > 0 { joints[at - 1].matched(chosen[at - 1], flip) } else { 0 }
      joined + ahead[at][Int(flip)]
    })

    chosen.push(choice)
  }

  proof best_steps_score_best(0, chosen, pins, joints)
  prove every other: List<Flip> {
    if keeps_pins(other, pins) {
      score_from(0, other, joints) <= score_from(0, chosen, joints)
    }
  } by {
    none_scores_more(0, other, pins, joints)
  }

  chosen
}
