// Finds a slice that a round uses twice or pins in two ways, before any wood is sawn. A round can
// name more slices than could ever be listed, so just its landmarks are looked at.
import ./arranging { is_torn }
import ./flips { Flip }
import ./plan { Mistake, Pin, Round }
import ./selection { Number, Selection }
import ./stage_rules { contradicts_itself, is_used_twice }

part proofs/contradictions

pub fn check(round: Round) {
  claim fails == contradicts_itself(round)

  landmarks = sorted_landmarks(round)
  var glued = List<Number>()
  if round.order is some(order) {
    check_order(order, landmarks)
    prove every slice: Number { not is_used_twice(slice, order) } by {
      if is_used_twice(slice, order) { used_twice_at_a_landmark(slice, order, landmarks) }
    }

    glued = order.among(landmarks)
  }

  // The complaint is about the first slice in the glue-up, or else the first offcut.
  check_pins(round.pins, landmarks, glued + landmarks)
  prove every slice: Number { not is_torn(slice, round.pins) } by {
    if is_torn(slice, round.pins) { torn_at_a_landmark(slice, round, landmarks) }
  }
}

fn sorted_landmarks(round: Round) -> List<Number> {
  claim result.is_sorted() and marks(result, round)

  var landmarks = round.pins.flat_map(pin => pin.slices.landmarks())
  if round.order is some(order) { landmarks.append(order.landmarks()) }
  prove every pin in round.pins { pin.slices.is_marked_by(landmarks) }
  prove if round.order is some(order) { order.is_marked_by(landmarks) }
  spec unsorted = landmarks
  landmarks.sort()
  landmarks.dedup()
  prove every landmark in unsorted { landmarks.has(landmark) }
  landmarks
}

fn check_order(order: Selection, landmarks: [Number]) {
  proved require landmarks.is_sorted()
  claim fails == any slice in landmarks { is_used_twice(slice, order) }

  var used = Set<Number>()
  for at, group in order.groups {
    invariant every slice: Number {
      if landmarks.has(slice) {
        order.groups[..at].count(earlier => earlier.has(slice))
          == if used.has(slice) { 1 } else { 0 }
      }
    }

    slices = group.among(landmarks)
    if slices.first_where(slice => used.has(slice)) is some(slice) {
      fail Mistake { line: order.line, message: "slice {slice} is used twice" }
    }

    used.extend(slices)
  }
}

fn check_pins(pins: [Pin], landmarks: [Number], suspects: [Number]) {
  proved require landmarks.is_sorted()
  proved require every slice in suspects { landmarks.has(slice) }
  claim fails == any slice in suspects { is_torn(slice, pins) }

  by_way = Flip.all.map(flip => pinned_as(flip, pins, landmarks))
  slice = suspects.first_where(slice => by_way.count(pinned => pinned.has(slice)) > 1) else return
  first = pins.first_where(pin => pin.slices.has(slice)) else panic("it's pinned")
  other = pins.first_where(pin => pin.slices.has(slice) and pin.flip != first.flip)
    else panic("it's pinned in two ways")

  fail Mistake {
    line: other.slices.line,
    message: "slice {slice} is pinned another way on line {first.slices.line}",
  }
}

fn pinned_as(flip: Flip, pins: [Pin], landmarks: [Number]) -> Set<Number> {
  proved require landmarks.is_sorted()
  claim every slice in landmarks {
    result.has(slice) == any pin in pins { pin.flip == flip and pin.slices.has(slice) }
  }

  var pinned = Set<Number>()
  for pin in pins {
    if pin.flip == flip { pinned.extend(pin.slices.among(landmarks)) }
  }

  pinned
}
