// Decides how each slice of a round lies in its glue-up.
import ./flips { Flip }
import ./panels { Row }
import ./plan { Mistake, Round, Setting }
import ./selection { Number }
import ./slicing { Sawn }

pub data Placement { slice: Number, flip: Flip, is_pinned: Bool }

// Whether every pinned slice lies the way that it was pinned.
pub spec fn obeys_pins(placements: [Placement], round: Round) -> Bool {
  every placement in placements {
    every pin in round.pins {
      if pin.slices.has(placement.slice) { placement.flip == pin.value }
    }
  }
}

// What the plan sets for one slice, if anything. It's a mistake for two lines to disagree.
fn setting_for<T: Equal + Copy>(slice: Number, settings: [Setting<T>], verb: Str) -> T? {
  claim if succeeds {
    every setting in settings {
      if setting.slices.has(slice) { result == setting.value }
    }
  }

  first = try settings.first_where(setting => setting.slices.has(slice))
  conflict = settings.first_where(other => other.slices.has(slice) and other.value != first.value)
  if conflict is some(other) {
    fail Mistake {
      line: other.slices.line,
      message: "slice {slice} is {verb} another way on line {first.slices.line}",
    }
  }

  first.value
}

pub fn arrange(round: Round, used: [Number]) -> List<Placement> {
  claim if succeeds { result.map(placement => placement.slice) == used }
  claim if succeeds { obeys_pins(result, round) }

  used.map(slice => {
    pin = setting_for(slice, round.pins, "pinned")
    Placement { slice, flip: pin else :as_cut, is_pinned: pin is not none }
  })
}

pub fn Placement.row(self, sawn: Sawn) -> Row {
  slice = sawn.slices[@slice - 1]
  Row { width: slice.width, pieces: panels.moved(slice.pieces, point => @flip.apply(point)) }
}
