// Slides a round's slices along their joints. Distances are to the right, so left is negative.
import ./plan { Slide }
import ./saw { Stock }
import ./selection { Number }

// How far each row of a glue-up is slid, from the top down. Any number of lines can add up.
pub type Stagger {
  pub readonly slides: List<i128>,
  pub readonly leftmost: i128,
  pub readonly rightmost: i128,
}
  claim @slides.has(@leftmost) and @slides.has(@rightmost)
  claim every slide in @slides { @leftmost <= slide <= @rightmost }

// What the lines add up to for one of `count` slices.
pub spec fn slid(slice: Int, lines: [Slide], count: Int) -> Int {
  lines.sum(line => {
    if not line.slices.named(count).has(slice) { return 0 }
    if line.side is :right { line.size } else { -line.size }
  })
}

// For each slice that was sawn. A line moves a slice once, however often it names it.
fn totals(slides: [Slide], count: Size) -> List<i128> {
  claim result.size == count
  claim every at, total in result { total == slid(at + 1, slides, count) }

  var moved = List.filled(count, i128(0))
  for done, slide in slides {
    invariant moved.size == count

    // Each total is what the lines so far add up to.
    invariant every at, total in moved { total == slid(at + 1, slides[..done], count) }

    distance = if slide.side is :left { -slide.size } else { slide.size }
    named = Set.of(slide.slices.numbers(count))
    spec before = moved
    for slice in named {
      invariant every at, total in moved {
        total == before[at] + if named.has(at + 1) and not _rest.has(at + 1) { distance } else { 0 }
      }

      moved[slice - 1] += distance
    }
  }

  moved
}

// `count` slices were sawn, and `used` are the rows.
pub fn Stagger.new(lines: [Slide], count: Size, used: [Number]) -> Stagger {
  require used.size > 0
  claim result.slides == used.map(slice => slid(slice, lines, count))

  by_slice = totals(lines, count)
  slides = used.map(slice => by_slice[slice - 1])
  leftmost = slides.min() else panic("there's a row")
  rightmost = slides.max() else panic("there's a row")
  Stagger { slides, leftmost, rightmost }
}

// From the row that lies farthest left to the one that lies farthest right.
pub fn Stagger.spread(self) -> i128 { @rightmost - @leftmost }

// The stretch where all the rows are solid, if each is solid over `solid`. It may have no length.
pub fn Stagger.overlap(self, solid: Stock) -> Stock {
  Stock { ..solid, length: Size(max(solid.length - @spread(), 0)) }
}

// How far a row lies from the glue-up's origin, which is halfway between the farthest rows. The
// rows have to overlap, and then it's an exact number of half steps.
pub fn Stagger.offset(self, row: Size) -> F64 {
  F64(Int(2 * @slides[row] - @leftmost - @rightmost)) / 2.0
}
