// Picks the strips' length for `length auto`. It asks the same question as the saw does, so that
// rounding at an angle can't make the two disagree.
import ./lengths { Length }
import ./panels { Panel }
import ./plan { Cut }
import ./saw { slices_fit }
import ./selection { Number }
import ./slicing

// What the first round saws from strips that are `slab_width` wide together.
pub data Demand { slab_width: Length, kerf: Length, cut: Cut, count: Number }

fn Demand.is_met_by(self, length: Length) -> Bool {
  claim every panel: Panel {
    if panel.length == length and panel.width == @slab_width {
      result == slices_fit(slicing.sawable(panel, @cut), @kerf, @cut.width, @count)
    }
  }

  outline = Panel { length, width: @slab_width, thickness: 1, pieces: [] }
  @count <= slicing.sawable(outline, @cut).most_slices(@kerf, @cut.width)
}

// The shortest whole number of marks that meets the demand, if one of up to `longest` does.
fn Demand.shortest(self, mark: Length, longest: Length) -> Length? {
  require mark <= longest
  claim if result is some(length) {
    length % mark == 0
      and length <= longest
      and @is_met_by(length)
      and (length == mark or not @is_met_by(length - mark))
  } else {
    not @is_met_by(longest / mark * mark)
  }

  var too_few = 0, enough = longest / mark
  if not @is_met_by(enough * mark) { return none }
  while enough - too_few > 1 {
    invariant 0 <= too_few < enough <= longest / mark
    invariant @is_met_by(enough * mark) and (too_few == 0 or not @is_met_by(too_few * mark))

    middle = (too_few + enough) / 2
    if @is_met_by(middle * mark) { enough = middle } else { too_few = middle }
  }

  enough * mark
}

// Returns none if that would be more than `longest`.
pub fn Demand.strip_length(self, mark: Length, spare: Size, longest: Length) -> Length? {
  claim if result is some(length) { length <= longest and @is_met_by(length) }

  // Before the spare is added, it's a whole number of marks that fits, and one mark less doesn't.
  claim if result is some(length) {
    (length - spare) % mark == 0
      and @is_met_by(length - spare)
      and (length - spare == mark or not @is_met_by(length - spare - mark))
  }

  // Straight slices need just their widths and the cuts between them.
  claim if @cut.is_straight(:across) {
    needed = (@count * @cut.width + (@count - 1) * @kerf).ceil_div(mark) * mark + spare
    if result is some(length) { length == needed } else { needed > longest }
  }

  length = (try @shortest(mark, longest)) + spare
  if length > longest { return none }

  // At an angle this rests on a cosine being positive, which the prover can't see.
  if not @is_met_by(length) { panic("longer strips never give fewer slices") }
  length
}
