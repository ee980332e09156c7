// Why the landmarks can stand in for all the slices that a round names.
part of selection

// The highest landmark up to the slice that's odd or even as the slice is.
pub spec fn stand_in(slice: Number, landmarks: [Number]) -> Number? {
  decreases landmarks.size
  claim if result is some(best) { landmarks.has(best) and can_stand_in(best, slice) }
  claim every landmark in landmarks {
    if can_stand_in(landmark, slice) { result is some(best) and landmark <= best }
  }

  last = landmarks.last() else return none
  earlier = stand_in(slice, landmarks[..landmarks.size - 1])
  if can_stand_in(last, slice) { max(last, earlier else last) } else { earlier }
}

pub spec fn can_stand_in(landmark: Number, slice: Number) -> Bool {
  landmark <= slice and landmark % 2 == slice % 2
}

proof fn group_has_stand_in(group: Group, slice: Number, landmarks: [Number]) {
  require group.is_marked_by(landmarks)
  claim if group.has(slice) {
    stand_in(slice, landmarks) is some(other) and group.has(other)
  }

  if group.has(slice) {
    prove landmarks.has(group.lowest() + (slice - group.lowest()) % 2)
  }
}

pub proof fn has_stand_in(selection: Selection, slice: Number, landmarks: [Number]) {
  require selection.is_marked_by(landmarks)
  claim every group in selection.groups {
    if group.has(slice) {
      stand_in(slice, landmarks) is some(other) and group.has(other)
    }
  } by {
    group_has_stand_in(group, slice, landmarks)
  }
}

spec fn Group.lowest(self) -> Int {
  match self {
    :run(first, last) => min(first, last)
    :even => 2
    :odd | :all => 1
  }
}

// Whether the landmarks include the group's lowest odd slice and its lowest even one.
spec fn Group.is_marked_by(self, landmarks: [Number]) -> Bool {
  every slice: Number {
    if @has(slice) and slice <= @lowest() + 1 { landmarks.has(slice) }
  }
}

pub spec fn Selection.is_marked_by(self, landmarks: [Number]) -> Bool {
  every group in @groups { group.is_marked_by(landmarks) }
}
