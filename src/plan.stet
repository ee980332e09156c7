// What the woodworker asks for. parser.stet reads it from text.
import ./flips { Flip }
import ./lengths { Length, Ruler }
import ./selection { Number, Selection }

pub data Plan {
  ruler: Ruler,
  kerf: Length,
  length: Length,      // of every strip
  thickness: Length?,  // of every strip
  woods: List<Wood>,
  strips: List<Strip>,
  slab_sizing: Sizing,  // of the glued strips
  rounds: List<Round>,
}

// A plan that gives no thickness is followed as if it were one step thick, which is never shown.
pub fn Plan.strip_thickness(self) -> Length { @thickness else 1 }

// As 0xRRGGBB.
pub type Color = Int where 0 <= it <= 0xff_ffff

pub data Wood { name: Text, color: Color }

// A position in the plan's woods.
pub type WoodId = Size

pub data Strip { wood: WoodId, width: Length }

// Compared with the newest glue lines.
pub type Direction = across | along

// In degrees, clockwise from the cut's direction.
pub type Angle = F64 where -90.0 < it < 90.0

pub data Cut {
  width: Length,
  direction: Direction = :across,
  angle: Angle = 0.0,
  is_on_end: Bool = false,  // Each slice is rolled a quarter turn, so that a sawn face is up.
}

pub fn Cut.is_straight(self, direction: Direction) -> Bool {
  @direction == direction and @angle == 0.0
}

// One sawing, and the glue-up that follows it.
pub data Round {
  line: Int,
  cut: Cut,
  count: Number? = none,     // or else as many slices as fit
  order: Selection? = none,  // or else all of them, as they were sawn
  pins: List<Pin> = [],
  slides: List<Slide> = [],
  sizing: Sizing = Sizing {},
}

// Whether every slice that the round names is among the first `count`.
pub spec fn Round.names_within(self, count: Int) -> Bool {
  count >= 1
    and (if @order is some(order) { order.is_within(count) })
    and every pin in @pins { pin.slices.is_within(count) }
    and every slide in @slides { slide.slices.is_within(count) }
}

// How many slices there have to be for the order, the pins and the slides to name real ones.
pub fn Round.fewest_slices(self) -> Number {
  claim every count: Size { @names_within(count) == (count >= result) }

  var fewest = @order?.fewest_slices() else 1
  for pin in @pins { fewest = max(fewest, pin.slices.fewest_slices()) }
  for slide in @slides { fewest = max(fewest, slide.slices.fewest_slices()) }
  fewest
}

pub data Pin { slices: Selection, flip: Flip = :as_cut }

// As in the glue-up's picture, whichever way a slice lies.
pub type Side = left | right

pub data Slide { slices: Selection, side: Side, size: Length }

// How a glue-up, of strips or of slices, is brought to the size of its panel.
pub data Sizing {
  flatten: Flatten? = none,  // or else it keeps its thickness
  trim: Trim? = none,        // or else the largest rectangle
}

// The thickness that a whole glue-up is brought down to, before it's trimmed.
pub data Flatten { line: Int, thickness: Length }

// The size that a glue-up is cut down to. Its length is along the newest glue lines.
pub data Trim { line: Int, length: Length, width: Length }

// Something wrong with how the plan is written. It has no line if something is missing.
pub data Mistake { line: Int?, message: Text }

// The woods that a plan can use without giving their colors.
pub table Species | color: Color {
  ash             | 0xd9c49a
  beech           | 0xdfb98b
  bloodwood       | 0x8f231c
  cherry          | 0xb5683c
  mahogany        | 0x84402a
  maple           | 0xf1dfb8
  oak             | 0xc6a06a
  padauk          | 0xc2441f
  purpleheart     | 0x6e3060
  walnut          | 0x54382a
  wenge           | 0x2c211c
  yellowheart     | 0xe9be3c
}
