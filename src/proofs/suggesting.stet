// Why the suggested flips tie with the best, and come first among those that do.
part of suggesting

// The length that lines up above a slice, less the cost of its flip.
spec fn gain(at: Int, above: Flip, flip: Flip, joints: [Joint]) -> Int {
  joint_above(at, joints).matched(above, flip) - cost(flip)
}

spec fn score_from(at: Int, above: Flip, flips: [Flip], joints: [Joint]) -> Int {
  lined_up_from(at, above, flips, joints) - cost_from(at, flips)
}

// The most that the slices can score from one of them down, if the one above it lies as `above`.
spec fn best_from(at: Int, above: Flip, pins: [Flip?], joints: [Joint]) -> Int {
  decreases pins.size - at

  pin = pins.get(at) else return 0
  if pin is some(pinned) {
    return gain(at, above, pinned, joints) + best_from(at + 1, pinned, pins, joints)
  }

  as_cut = gain(at, above, :as_cut, joints) + best_from(at + 1, :as_cut, pins, joints)
  flipped = gain(at, above, :flipped, joints) + best_from(at + 1, :flipped, pins, joints)
  turned = gain(at, above, :turned, joints) + best_from(at + 1, :turned, pins, joints)
  tumbled = gain(at, above, :tumbled, joints) + best_from(at + 1, :tumbled, pins, joints)
  max(max(as_cut, flipped), max(turned, tumbled))
}

// Whether a slice's choice is the right one, given those of the slice below it.
spec fn is_right(
  choice: Choice,
  pin: Flip?,
  above: Flip,
  joint: Joint,
  below: [Choice; 4],
  slack: Int,
) -> Bool {
  next = below[Int(choice.flip)]
  allows(pin, choice.flip)
    and choice.score == joint.matched(above, choice.flip) - cost(choice.flip) + next.score
    and choice.cost == cost(choice.flip) + next.cost
    and (any flip: Flip {
      allows(pin, flip)
        and choice.best == joint.matched(above, flip) - cost(flip) + below[Int(flip)].best
    })
    and if pin is none {
      choice.score >= choice.best - slack and every flip: Flip {
        gained = joint.matched(above, flip) - cost(flip)
        rest = below[Int(flip)]
        gained + rest.best <= choice.best
          and if gained + rest.score >= choice.best - slack {
            choice.cost < cost(flip) + rest.cost
              or (choice.cost == cost(flip) + rest.cost and Int(choice.flip) <= Int(flip))
          }
      }
    }
}

spec fn is_chosen(
  row: Int,
  above: Flip,
  choices: [[Choice; 4]],
  pins: [Flip?],
  joints: [Joint],
) -> Bool {
  0 <= row < pins.size
    and choices.size == pins.size + 1
    and is_right(
      choices[row][Int(above)],
      pins[row],
      above,
      joint_above(row, joints),
      choices[row + 1],
      tie * (pins.size - row),
    )
}

spec fn is_chosen_from(at: Int, choices: [[Choice; 4]], pins: [Flip?], joints: [Joint]) -> Bool {
  choices.size == pins.size + 1
    and choices[pins.size] == [Choice {}; 4]
    and every row in at..pins.size {
      every above: Flip { is_chosen(row, above, choices, pins, joints) }
    }
}

spec fn flip_above(at: Int, flips: [Flip]) -> Flip { flips.get(at - 1) else Flip.as_cut }

spec fn takes_choices(flips: [Flip], choices: [[Choice; 4]]) -> Bool {
  flips.size < choices.size
    and every at, flip in flips { flip == choices[at][Int(flip_above(at, flips))].flip }
}

proof fn none_scores_more(at: Int, above: Flip, flips: [Flip], pins: [Flip?], joints: [Joint]) {
  require 0 <= at <= pins.size, keeps_pins(flips, pins)
  decreases pins.size - at
  claim score_from(at, above, flips, joints) <= best_from(at, above, pins, joints)

  if at < pins.size { none_scores_more(at + 1, flips[at], flips, pins, joints) }
}

proof fn choice_ties_with_best(
  at: Int,
  above: Flip,
  choices: [[Choice; 4]],
  pins: [Flip?],
  joints: [Joint],
) {
  require 0 <= at <= pins.size, is_chosen_from(0, choices, pins, joints)
  decreases pins.size - at
  claim choices[at][Int(above)].best == best_from(at, above, pins, joints)
  claim choices[at][Int(above)].score >= choices[at][Int(above)].best - tie * (pins.size - at)

  if at < pins.size {
    prove is_chosen(at, above, choices, pins, joints)
    choice_ties_with_best(at + 1, :as_cut, choices, pins, joints)
    choice_ties_with_best(at + 1, :flipped, choices, pins, joints)
    choice_ties_with_best(at + 1, :turned, choices, pins, joints)
    choice_ties_with_best(at + 1, :tumbled, choices, pins, joints)
  }
}

proof fn choices_add_up(
  at: Int,
  flips: [Flip],
  choices: [[Choice; 4]],
  pins: [Flip?],
  joints: [Joint],
) {
  require 0 <= at <= pins.size, is_chosen_from(0, choices, pins, joints)
  require flips.size == pins.size, takes_choices(flips, choices)
  decreases pins.size - at
  claim choices[at][Int(flip_above(at, flips))].cost == cost_from(at, flips)
  claim choices[at][Int(flip_above(at, flips))].score
    == score_from(at, flip_above(at, flips), flips, joints)

  if at < pins.size { choices_add_up(at + 1, flips, choices, pins, joints) }
}

// Below a blank joint, the choice is the same however this slice lies.
proof fn idle_slice_stays(
  at: Int,
  above: Flip,
  choices: [[Choice; 4]],
  pins: [Flip?],
  joints: [Joint],
) {
  require 0 <= at < pins.size, is_chosen_from(0, choices, pins, joints)
  require pins[at] is none, is_between_blanks(at, joints)
  claim choices[at][Int(above)].flip is :as_cut

  flip = choices[at][Int(above)].flip
  prove is_chosen(at, above, choices, pins, joints)
  if at + 1 < pins.size {
    prove is_chosen(at + 1, flip, choices, pins, joints)
    prove is_chosen(at + 1, :as_cut, choices, pins, joints)
  }
}

// A way that's nearly the best is among each choice's options, so no choice costs more.
proof fn no_tie_is_simpler(
  at: Int,
  above: Flip,
  other: [Flip],
  choices: [[Choice; 4]],
  pins: [Flip?],
  joints: [Joint],
) {
  require 0 <= at <= pins.size, is_chosen_from(0, choices, pins, joints), keeps_pins(other, pins)
  require score_from(at, above, other, joints) >= best_from(at, above, pins, joints) - tie
  decreases pins.size - at
  claim choices[at][Int(above)].cost <= cost_from(at, other)
  claim if at < pins.size and choices[at][Int(above)].cost == cost_from(at, other) {
    Int(choices[at][Int(above)].flip) <= Int(other[at])
  }

  if at < pins.size {
    choice_ties_with_best(at, above, choices, pins, joints)
    choice_ties_with_best(at + 1, other[at], choices, pins, joints)
    none_scores_more(at + 1, other[at], other, pins, joints)
    no_tie_is_simpler(at + 1, other[at], other, choices, pins, joints)
  }
}

proof fn no_tie_is_preferred(
  at: Int,
  other: [Flip],
  flips: [Flip],
  choices: [[Choice; 4]],
  pins: [Flip?],
  joints: [Joint],
) {
  require 0 <= at <= pins.size, is_chosen_from(0, choices, pins, joints), keeps_pins(other, pins)
  require flips.size == pins.size, takes_choices(flips, choices)
  require score_from(at, flip_above(at, flips), other, joints)
    >= best_from(at, flip_above(at, flips), pins, joints) - tie
  decreases pins.size - at
  claim not is_preferred_from(at, other, flips)

  choices_add_up(at, flips, choices, pins, joints)
  no_tie_is_simpler(at, flip_above(at, flips), other, choices, pins, joints)
  if at < pins.size and other[at] == flips[at] {
    no_tie_is_preferred(at + 1, other, flips, choices, pins, joints)
  }
}
