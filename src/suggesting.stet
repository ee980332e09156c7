// Finds the flips that line up the most wood over all of a glue-up's joints. A joint depends only
// on the two slices beside it, so dynamic programming gives the best answer and not just a good
// one.
import ./flips { Flip }

// The length that lines up at one joint, for each way that its two slices can lie.
pub type Joint { lengths: [Int; 16] }

pub fn Joint.measure(matched: fn(Flip, Flip) -> Int) -> Joint {
  var lengths = [0; 16]
  for above in Flip.all {
    for below in Flip.all { lengths[4 * Int(above) + Int(below)] = matched(above, below) }
  }

  Joint { lengths }
}

pub fn Joint.matched(self, above: Flip, below: Flip) -> Int {
  @lengths[4 * Int(above) + Int(below)]
}

// What a flip has to gain, in nanometers. It's far too little to see, but it's more than rounding
// can make up, and it settles ties in favor of the simpler move.
table effort(flip: Flip) -> Int {
  :as_cut  => 0
  :flipped => 1000
  :turned  => 1100
  :tumbled => 1200
}

fn best_flip(pin: Flip?, worth: fn(Flip) -> Int) -> Flip {
  if pin is some(pinned) { return pinned }
  var best = Flip.as_cut
  for flip in Flip.all {
    if worth(flip) > worth(best) { best = flip }
  }

  best
}

// There's a pin, or none, for each slice from the top down, and a joint below each but the last.
pub fn suggest(pins: [Flip?], joints: [Joint]) -> List<Flip> {
  require joints.size == pins.size - 1
  claim result.size == pins.size
  claim every at, pin in pins {
    if pin is some(pinned) { result[at] == pinned }
  }

  // For each slice and each way that it can lie, the best score from that slice down.
  var ahead = List.filled(pins.size, [0; 4])
  for at in reverse 0..pins.size {
    for flip in Flip.all {
      var score = -effort(flip)
      if at < joints.size {
        next = best_flip(
          pins[at + 1],
          below => joints[at].matched(flip, below) + ahead[at + 1][Int(below)],
        )
        score += joints[at].matched(flip, next) + ahead[at + 1][Int(next)]
      }

      ahead[at][Int(flip)] = score
    }
  }

  var chosen = List<Flip>()
  for at, pin in pins {
    choice = best_flip(pin, flip => {
      joined = if at > 0 { joints[at - 1].matched(chosen[at - 1], flip) } else { 0 }
      joined + ahead[at][Int(flip)]
    })

    chosen.push(choice)
  }

  chosen
}
