// Decides how each slice of a round lies in its glue-up.
import ./flips { Flip }
import ./joints { Sides }
import ./panels { Row }
import ./plan { Pin, Round }
import ./selection { Number }
import ./slicing { Sawn }
import ./suggesting { Joint }

pub data Placement { slice: Number, flip: Flip, is_pinned: Bool }

pub data Arrangement {
  placements: List<Placement>,  // from the top down
  joint_length: Int,            // of all the joints together
  matched: Int,                 // how much of that has the same wood on both sides
  matched_unaided: Int,         // how much would have, without the suggested flips
}

pub fn Placement.is_suggested(self) -> Bool { not @is_pinned and @flip is not :as_cut }

// Whether every pinned slice lies the way that it was pinned, and just those are marked as pinned.
pub spec fn obeys_pins(placements: [Placement], round: Round) -> Bool {
  every placement in placements {
    placement.is_pinned == (any pin in round.pins { pin.slices.has(placement.slice) })
      and every pin in round.pins {
        if pin.slices.has(placement.slice) { placement.flip == pin.flip }
      }
  }
}

// Whether two pins disagree about a slice.
pub spec fn is_torn(slice: Number, pins: [Pin]) -> Bool {
  any pin in pins {
    any other in pins {
      pin.slices.has(slice) and other.slices.has(slice) and pin.flip != other.flip
    }
  }
}

// How the slice is pinned, if it is.
fn pinned_flip(slice: Number, pins: [Pin]) -> Flip? {
  proved require not is_torn(slice, pins)
  claim (result is not none) == any pin in pins { pin.slices.has(slice) }
  claim every pin in pins {
    if pin.slices.has(slice) { result == pin.flip }
  }

  pins.first_where(pin => pin.slices.has(slice))?.flip
}

fn measure_joints(sawn: Sawn, used: [Number]) -> List<Joint> {
  // For each slice, its sides in each way that it can lie.
  ways = used.map(slice => {
    sides = Sides.of(sawn.slices[slice - 1])
    Flip.all.map(flip => sides.lying(flip))
  })

  List.filled_by(used.size - 1, at => {
    Joint.measure((above, below) => {
      joints.matched_length(ways[at][Int(above)], ways[at + 1][Int(below)], sawn.solid.length)
    })
  })
}

pub fn arrange(round: Round, sawn: Sawn, used: [Number]) -> Arrangement {
  require used.size > 0
  proved require every slice in used { not is_torn(slice, round.pins) }
  claim result.placements.map(placement => placement.slice) == used
  claim obeys_pins(result.placements, round)

  // The slices lie as the search says, and it was free to choose for all that aren't pinned.
  claim any suggesting.suggest(held, _) returned best {
    result.placements.map(placement => placement.flip) == best
      and result.placements.map(placement => placement.is_pinned)
        == held.map(pin => pin is not none)
  }

  // The search is given the joints just as they were measured, between these slices in this order.
  claim before measure_joints(slices, order) { identical(slices, sawn) and order == used }
  claim before suggesting.suggest(_, given) {
    any measure_joints returned measured { given == measured }
  }

  pins = used.map(slice => pinned_flip(slice, round.pins))
  measured = measure_joints(sawn, used)
  suggested = suggesting.suggest(pins, measured)
  placements = List.filled_by(used.size, at => {
    Placement { slice: used[at], flip: suggested[at], is_pinned: pins[at] is not none }
  })

  Arrangement {
    placements,
    joint_length: measured.size * sawn.solid.length,
    matched: total_matched(measured, suggested),
    matched_unaided: total_matched(measured, pins.map(pin => pin else Flip.as_cut)),
  }
}

fn total_matched(measured: [Joint], lying: [Flip]) -> Int {
  var total = 0
  for at, joint in measured { total += joint.matched(lying[at], lying[at + 1]) }
  total
}

pub fn Placement.row(self, sawn: Sawn) -> Row {
  slice = sawn.slices[@slice - 1]
  Row { width: slice.width, pieces: panels.moved(slice.pieces, point => @flip.apply(point)) }
}
