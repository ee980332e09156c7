// Reads a plan from text. README.md describes the format.
import ./flips { Flip }
import ./lengths { Denominator, Length, Ruler, Unit }
import ./plan {
  Angle, Color, Cut, Flatten, Mistake, Pin, Plan, Round, Side, Sizing, Slide, Species, Strip, Trim,
  Wood, WoodId,
}
import ./selection { Selection, read_number }
import ./strip_length { Demand }
import ./words { Words }

type Keyword =
  | units
  | kerf
  | length
  | wood
  | strip
  | cut
  | order
  | pin
  | trim
  | thickness
  | flatten
  | slide

type StripLength = given(Length) | auto(line: Int, spare: Size)

// A plan as far as it has been read.
type Draft {
  denominators: List<Denominator>,  // from the whole plan, since they decide its ruler
  has_auto_length: Bool,            // which decides it too
  ruler: Ruler? = none,
  kerf: Length? = none,
  length: StripLength? = none,
  thickness: Length? = none,
  woods: List<Wood> = [],
  strips: List<Strip> = [],
  slab_width: Int = 0,
  slab_sizing: Sizing = Sizing {},
  rounds: List<Round> = [],
  without_thickness: Mistake? = none,  // what's wrong if no line turns out to give one
}

pub fn parse(text: Str) -> Plan {
  with_line_feeds = text.replace("\r\n", "\n").replace("\r", "\n")
  texts = with_line_feeds.trim_prefix("\u{feff}").lines()
  var lines = List.filled_by(texts.size, at => Words(at + 1, texts[at]))
  var draft = Draft {
    denominators: lines.flat_map(words => words.denominators()),
    has_auto_length: lines.any(words => words.is_auto_length()),
  }

  for edit words in lines {
    if words.is_done() { continue }
    draft.read_line(edit words)
    words.finish()
  }

  ruler = draft.ruler else fail missing("units")
  kerf = draft.kerf else fail missing("kerf")
  wanted = draft.length else fail missing("length")
  if draft.strips.is_empty() { fail missing("strip") }
  if draft.thickness is none and draft.without_thickness is some(mistake) { fail mistake }
  length = match wanted {
    :given(given) => given
    :auto(line, spare) => draft.auto_length(line, spare, ruler, kerf)
  }

  Draft { thickness, woods, strips, slab_sizing, rounds, .. } = take draft
  Plan { ruler, kerf, length, thickness, woods, strips, slab_sizing, rounds }
}

fn missing(keyword: Str) -> Mistake {
  Mistake { line: none, message: "the plan has no \"{keyword}\" line" }
}

fn Draft.auto_length(self, line: Int, spare: Size, ruler: Ruler, kerf: Length) -> Length {
  if @slab_sizing.trim is not none {
    fail Mistake { line, message: "with \"length auto\", the strips can't have a trim" }
  }

  [Round { cut, count: some(count), .. }, ..] = @rounds else fail needs_count(line)
  if cut.direction is not :across { fail needs_count(line) }
  demand = Demand { slab_width: @slab_width, kerf, cut, count }
  demand.strip_length(ruler.mark(), spare, ruler.longest())
    else fail Mistake { line, message: "the strips would be over a kilometer long" }
}

fn needs_count(line: Int) -> Mistake {
  Mistake {
    line,
    message: "\"length auto\" needs a first cut that's across, with \"into\" and a count",
  }
}

fn Draft.read_line(edit self, edit words: Words) {
  keywords = Keyword.all.map(keyword => keyword.name).join(", ")
  keyword = words.next("one of {keywords}", word => Keyword.from_name(word))
  if @already_has(keyword) { fail words.mistake("\"{keyword.name}\" was already given") }
  match keyword {
    :units => @read_units(edit words)
    :kerf => @kerf = @read_length(edit words)
    :length => @length = @read_strip_length(edit words)
    :thickness => @thickness = @read_length(edit words)
    :wood => @read_wood(edit words)
    :strip => @read_strip(edit words)
    :cut => @read_cut(edit words)
    :order => {
      order = @read_slices(edit words)
      @latest_round().order = order
    }
    :pin => @read_pin(edit words)
    :slide => @read_slide(edit words)
    :flatten => @read_flatten(edit words)
    :trim => @read_trim(edit words)
  }
}

// Whether this is a second line of a kind that can only be given once.
fn Draft.already_has(self, keyword: Keyword) -> Bool {
  match keyword {
    :units => @ruler is not none
    :kerf => @kerf is not none
    :length => @length is not none
    :thickness => @thickness is not none
    :order => @rounds.last()?.order is not none
    :flatten => @latest_sizing().flatten is not none
    :trim => @latest_sizing().trim is not none
    :wood | :strip | :cut | :pin | :slide => false
  }
}

fn read_unit(word: Str) -> Unit? {
  for unit in Unit.all {
    if unit.symbol == word { return unit }
  }

  none
}

fn Draft.read_units(edit self, edit words: Words) {
  unit = words.next("in or mm", word => read_unit(word))
  if @has_auto_length { @denominators.push(unit.marks) }
  @ruler = Ruler(unit, @denominators)
}

fn Draft.ruler_for(self, words: Words) -> Ruler {
  @ruler else fail words.mistake("put \"units in\" or \"units mm\" before the first length")
}

fn Draft.read_length(self, edit words: Words) -> Length { words.length(@ruler_for(words)) }

// length LENGTH, or length auto [plus LENGTH]
fn Draft.read_strip_length(self, edit words: Words) -> StripLength {
  ruler = @ruler_for(words)
  if not words.skip("auto") { return :given(words.length(ruler)) }
  :auto(words.line, if words.skip("plus") { words.length(ruler) } else { 0 })
}

fn read_color(word: Str) -> Color? {
  digits = try word.strip_prefix("#")
  if digits.size != 6 { return none }
  Color.of(try digits.parse_digits(16))
}

fn Draft.read_wood(edit self, edit words: Words) {
  name = words.word("the name of a wood")
  if name.chars.any(char => char.is_unsafe_to_print()) {
    fail words.mistake("a wood's name can't have control characters in it")
  }

  if @woods.any(wood => wood.name == name) { fail words.mistake("{name} already has a color") }
  color = words.next("a color like #8f231c", word => read_color(word))
  @woods.push(Wood { name, color })
}

// A well-known wood joins the plan when it's first used.
fn Draft.find_wood(edit self, name: Str) -> WoodId? {
  if @woods.find_where(wood => wood.name == name) is some(id) { return id }
  species = try Species.from_name(name)
  @woods.push(Wood { name, color: species.color })
  @woods.size - 1
}

fn Draft.read_strip(edit self, edit words: Words) {
  if not @rounds.is_empty() or @slab_sizing.trim is not none {
    fail words.mistake("strips have to come before the first cut or trim")
  }

  if @slab_sizing.flatten is not none {
    fail words.mistake("strips have to come before \"flatten\"")
  }

  name = words.word("the name of a wood")
  wood = @find_wood(name)
    else fail words.mistake("{name} has no color yet, so give it one first: wood {name} #a0522d")

  width = @read_length(edit words)
  @slab_width += width
  if @slab_width > @ruler_for(words).longest() {
    fail words.mistake("the strips add up to over a kilometer")
  }

  @strips.push(Strip { wood, width })
}

fn read_angle(word: Str) -> Angle? {
  degrees = try lengths.read_decimal(word.trim_prefix("-"))
  Angle.of(if word.starts_with("-") { -degrees } else { degrees })
}

// cut WIDTH [across | along] [at DEGREES] [into COUNT] [on end]
fn Draft.read_cut(edit self, edit words: Words) {
  var round = Round { line: words.line, cut: Cut { width: @read_length(edit words) } }
  if words.skip("along") { round.cut.direction = :along } else { _ = words.skip("across") }
  if words.skip("at") {
    round.cut.angle = words.next("an angle between -90 and 90", word => read_angle(word))
  }

  if words.skip("into") {
    round.count = words.next("a count from 1", word => read_number(word))
  }

  if words.skip("on") {
    if not words.skip("end") { fail words.expected("\"end\" after \"on\"") }
    @check_on_end(words, round.cut)
    @need_thickness(words, "on end")
    round.cut.is_on_end = true
  }

  @rounds.push(round)
}

// A slice's two sawn faces are sure to match only if every glue line runs square through it.
fn Draft.check_on_end(self, words: Words, cut: Cut) {
  if not cut.is_straight(:across) {
    fail words.mistake("only a straight cut across can be on end")
  }

  if @rounds.first_where(round => not round.cut.is_straight(:along)) is some(earlier) {
    fail words.mistake(
      "slices can be on end only if every earlier cut is straight along, and line {earlier.line}'s isn't"
    )
  }
}

fn Draft.latest_round(self) -> edit Round { @rounds[@rounds.size - 1] }

// A flatten or a trim belongs to the glue-up above it.
fn Draft.latest_sizing(self) -> edit Sizing {
  if @rounds.is_empty() { @slab_sizing } else { @latest_round().sizing }
}

// Reads some slices of the latest round.
fn Draft.read_slices(self, edit words: Words) -> Selection {
  round = @rounds.last() else fail words.mistake("there are no slices before the first cut")
  slices = words.selection()
  if round.count is some(count) and slices.fewest_slices() > count {
    fail words.mistake("there's no slice {slices.fewest_slices()}, since the cut makes {count}")
  }

  slices
}

// pin SLICES [as-cut | flipped | turned | tumbled]
fn Draft.read_pin(edit self, edit words: Words) {
  var pin = Pin { slices: @read_slices(edit words) }
  if not words.is_done() {
    pin.flip = words.next("as-cut, flipped, turned or tumbled", word => Flip.from_word(word))
  }

  @latest_round().pins.push(pin)
}

// slide SLICES left SIZE, or slide SLICES right SIZE
fn Draft.read_slide(edit self, edit words: Words) {
  slices = @read_slices(edit words)
  side = words.next("left or right", word => Side.from_name(word))
  size = @read_length(edit words)
  @latest_round().slides.push(Slide { slices, side, size })
}

// The thickness may be given further down.
fn Draft.need_thickness(edit self, words: Words, purpose: Str) {
  if @without_thickness is not none { return }
  @without_thickness = words.mistake("\"{purpose}\" needs a \"thickness\" line in the plan")
}

// flatten to THICKNESS
fn Draft.read_flatten(edit self, edit words: Words) {
  if not words.skip("to") { fail words.expected("\"to\" and a thickness") }
  flatten = Flatten { line: words.line, thickness: @read_length(edit words) }
  @need_thickness(words, "flatten")
  @latest_sizing().flatten = flatten
}

// trim LENGTH x WIDTH
fn Draft.read_trim(edit self, edit words: Words) {
  length = @read_length(edit words)
  if not words.skip("x") { fail words.expected("an x between the length and the width") }
  trim = Trim { line: words.line, length, width: @read_length(edit words) }
  @latest_sizing().trim = trim
}
