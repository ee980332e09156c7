// Why no flips score more than the suggested ones.
part of suggesting

// The most that the slices can score from one of them down, if that one lies as `flip`.
spec fn best_from(at: Int, flip: Flip, pins: [Flip?], joints: [Joint]) -> Int {
  decreases pins.size - at

  joint = joints.get(at) else return -effort(flip)
  pin = pins.get(at + 1) else return -effort(flip)
  if pin is some(pinned) {
    return joint.matched(flip, pinned) + best_from(at + 1, pinned, pins, joints) - effort(flip)
  }

  as_cut = joint.matched(flip, :as_cut) + best_from(at + 1, :as_cut, pins, joints)
  flipped = joint.matched(flip, :flipped) + best_from(at + 1, :flipped, pins, joints)
  turned = joint.matched(flip, :turned) + best_from(at + 1, :turned, pins, joints)
  tumbled = joint.matched(flip, :tumbled) + best_from(at + 1, :tumbled, pins, joints)
  max(max(as_cut, flipped), max(turned, tumbled)) - effort(flip)
}

// Whether laying a slice as `below` loses nothing of what the slice above it could score.
spec fn is_best_step(at: Int, above: Flip, below: Flip, pins: [Flip?], joints: [Joint]) -> Bool {
  joints.get(at - 1) is some(joint)
    and best_from(at - 1, above, pins, joints)
      == joint.matched(above, below) + best_from(at, below, pins, joints) - effort(above)
}

proof fn none_scores_more(at: Int, flips: [Flip], pins: [Flip?], joints: [Joint]) {
  require 0 <= at < pins.size, joints.size == pins.size - 1, keeps_pins(flips, pins)
  decreases pins.size - at
  claim score_from(at, flips, joints) <= best_from(at, flips[at], pins, joints)

  if at < joints.size { none_scores_more(at + 1, flips, pins, joints) }
}

proof fn best_steps_score_best(at: Int, flips: [Flip], pins: [Flip?], joints: [Joint]) {
  require 0 <= at < pins.size, joints.size == pins.size - 1, flips.size == pins.size
  require every row in 1..flips.size { is_best_step(row, flips[row - 1], flips[row], pins, joints) }
  decreases pins.size - at
  claim score_from(at, flips, joints) == best_from(at, flips[at], pins, joints)

  if at < joints.size { best_steps_score_best(at + 1, flips, pins, joints) }
}
