// Decides how each slice of a round lies in its glue-up.
import vectors { vec2 }
import ./flips { Flip }
import ./joints { Joint, Sides }
import ./lengths { Length, Ruler }
import ./panels { PanelSize, Row }
import ./plan { Pin, Round }
import ./selection { Number }
import ./slicing { Sawn }
import ./sliding { Stagger }
import ./suggesting

pub data Placement { slice: Number, flip: Flip, is_pinned: Bool }

pub data Arrangement {
  placements: List<Placement>,  // from the top down
  joint_length: Int,            // of all the joints that the trim keeps
  matched: Int,                 // how much of that has the same wood on both sides
  matched_unaided: Int,         // how much would have, without the suggested flips
}

pub fn Placement.is_suggested(self) -> Bool { not @is_pinned and @flip is not :as_cut }

// Whether every pinned slice lies the way that it was pinned, and just those are marked as pinned.
pub spec fn obeys_pins(placements: [Placement], round: Round) -> Bool {
  every placement in placements {
    placement.is_pinned == (any pin in round.pins { pin.slices.has(placement.slice) })
      and every pin in round.pins {
        if pin.slices.has(placement.slice) { placement.flip == pin.flip }
      }
  }
}

// Whether two pins disagree about a slice.
pub spec fn is_torn(slice: Number, pins: [Pin]) -> Bool {
  any pin in pins {
    any other in pins {
      pin.slices.has(slice) and other.slices.has(slice) and pin.flip != other.flip
    }
  }
}

// Whether a panel that's `width` wide, from the middle of the rows, has wood on both sides of the
// joint below one of them.
spec fn keeps_joint(row: Int, rows: Int, row_width: Int, width: Int) -> Bool {
  top = (rows * row_width - width) / 2
  0 <= row < rows - 1 and top < (row + 1) * row_width < top + width
}

// Whether just the joints that are in such a panel were judged, over its length, and no flip was
// suggested for a slice that has none of them.
pub spec fn judges_kept_wood(chosen: Arrangement, row_width: Int, length: Int, width: Int) -> Bool {
  rows = chosen.placements.size
  kept = range_list(0, rows - 1).count(row => keeps_joint(row, rows, row_width, width))
  chosen.joint_length == kept * length and every row, placement in chosen.placements {
    if placement.is_suggested() {
      keeps_joint(row - 1, rows, row_width, width) or keeps_joint(row, rows, row_width, width)
    }
  }
}

// How the slice is pinned, if it is.
fn pinned_flip(slice: Number, pins: [Pin]) -> Flip? {
  proved require not is_torn(slice, pins)
  claim (result is not none) == any pin in pins { pin.slices.has(slice) }
  claim every pin in pins {
    if pin.slices.has(slice) { result == pin.flip }
  }

  pins.first_where(pin => pin.slices.has(slice))?.flip
}

// For each joint from the top down, whether a trim to `width` leaves wood on both sides of it.
fn kept_joints(rows: Size, row_width: Length, width: Length) -> List<Bool> {
  claim result == range_list(0, rows - 1).map(row => keeps_joint(row, rows, row_width, width))

  top = (rows * row_width - width) / 2
  List.filled_by(rows - 1, at => top < (at + 1) * row_width < top + width)
}

// Only the middle `length` of a joint counts, and nothing lines up in one that isn't kept.
fn measure_joints(
  sawn: Sawn,
  used: [Number],
  stagger: Stagger,
  is_kept: [Bool],
  length: Length,
  ruler: Ruler,
) -> List<Joint> {
  claim result.size == is_kept.size
  claim every at, joint in result { is_kept[at] or joint.is_blank() }
  claim before joints.matched_length(_, _, over) { over == length }

  // For each slice, its sides in each way that it can lie, where it has been slid to.
  ways = List.filled_by(used.size, row => {
    sides = Sides.of(sawn.slices[used[row] - 1], ruler)
    offset = stagger.offset(row)
    Flip.all.map(flip => sides.lying(flip).slid(offset))
  })

  List.filled_by(is_kept.size, at => {
    if not is_kept[at] { return Joint.blank() }
    Joint.measure((above, below) => {
      joints.matched_length(ways[at][Int(above)], ways[at + 1][Int(below)], length)
    })
  })
}

// The flips are judged on the panel of this size that will be trimmed from the glue-up.
pub fn arrange(
  round: Round,
  sawn: Sawn,
  used: [Number],
  stagger: Stagger,
  size: PanelSize,
  ruler: Ruler,
) -> Arrangement {
  require used.size > 0
  proved require every slice in used { not is_torn(slice, round.pins) }
  claim result.placements.map(placement => placement.slice) == used
  claim obeys_pins(result.placements, round)
  claim judges_kept_wood(result, sawn.row_width, size.length, size.width)

  // The slices lie as the search says, and it was free to choose for all that aren't pinned.
  claim any suggesting.suggest(held, _) returned best {
    result.placements.map(placement => placement.flip) == best
      and result.placements.map(placement => placement.is_pinned)
        == held.map(pin => pin is not none)
  }

  // The search is given the joints just as they were measured, between these slices in this order.
  claim before measure_joints(slices, order, slid, counted, length, _) {
    identical(slices, sawn)
      and order == used
      and slid == stagger
      and length == size.length
      and kept_joints(used.size, sawn.row_width, size.width) == counted
  }

  claim before suggesting.suggest(_, given) {
    any measure_joints returned measured {
      given == measured.map(joint => joint.in_nanometers(ruler))
    }
  }

  pins = used.map(slice => pinned_flip(slice, round.pins))
  is_kept = kept_joints(used.size, sawn.row_width, size.width)
  measured = measure_joints(sawn, used, stagger, is_kept, size.length, ruler)
  suggested = suggesting.suggest(pins, measured.map(joint => joint.in_nanometers(ruler)))
  placements = List.filled_by(used.size, at => {
    Placement { slice: used[at], flip: suggested[at], is_pinned: pins[at] is not none }
  })

  Arrangement {
    placements,
    joint_length: is_kept.count(kept => kept) * size.length,
    matched: total_matched(measured, suggested),
    matched_unaided: total_matched(measured, pins.map(pin => pin else Flip.as_cut)),
  }
}

fn total_matched(measured: [Joint], lying: [Flip]) -> Int {
  var total = 0
  for at, joint in measured { total += joint.matched(lying[at], lying[at + 1]) }
  total
}

// The slice is slid once it's flipped, so that right is always right.
pub fn Placement.row(self, sawn: Sawn, stagger: Stagger, row: Size) -> Row {
  slice = sawn.slices[@slice - 1]
  shift = vec2(stagger.offset(row), 0.0)
  pieces = panels.moved(slice.pieces, point => @flip.apply(point) + shift)
  Row { width: slice.width, pieces }
}
