// Why a round that contradicts itself anywhere does so at one of its landmarks.
part of contradictions

spec fn marks(landmarks: [Number], round: Round) -> Bool {
  (if round.order is some(order) { order.is_marked_by(landmarks) })
    and every pin in round.pins { pin.slices.is_marked_by(landmarks) }
}

proof fn used_twice_at_a_landmark(slice: Number, order: Selection, landmarks: [Number]) {
  require order.is_marked_by(landmarks), is_used_twice(slice, order)
  claim any landmark in landmarks { is_used_twice(landmark, order) }

  selection.has_stand_in(order, slice, landmarks)
}

proof fn torn_at_a_landmark(slice: Number, round: Round, landmarks: [Number]) {
  require marks(landmarks, round), is_torn(slice, round.pins)
  claim any landmark in landmarks { is_torn(landmark, round.pins) }

  prove every pin in round.pins {
    if pin.slices.has(slice) {
      selection.stand_in(slice, landmarks) is some(other) and pin.slices.has(other)
    }
  } by {
    selection.has_stand_in(pin.slices, slice, landmarks)
  }
}
