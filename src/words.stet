// One line of a plan, read a word at a time.
import ./lengths { Denominator, Length, Ruler }
import ./plan { Mistake }
import ./selection { Group, Selection, read_group }

pub type Words { pub readonly line: Int, words: List<Str>, at: Size = 0 }

// A word that begins with # starts a comment, except where a wood's color goes.
pub fn Words.new(line: Int, text: Str) -> Words {
  var words = List<Str>()
  for word in text.words() {
    is_color = words is ["wood", _]
    if word.starts_with("#") and not is_color { break }
    words.push(word)
  }

  Words { line, words }
}

// Of the line's fractions and decimals.
pub fn Words.denominators(self) -> List<Denominator> {
  @words.filter_map(word => lengths.read_denominator(word))
}

pub fn Words.is_auto_length(self) -> Bool { @words is ["length", "auto", ..] }

pub fn Words.mistake(self, message: Str) -> Mistake { Mistake { line: @line, message } }

pub fn Words.is_done(self) -> Bool { @at >= @words.size }

// The mistake of having something other than `wanted` next.
pub fn Words.expected(self, wanted: Str) -> Mistake {
  if @is_done() { return @mistake("expected {wanted}") }
  @mistake("expected {wanted}, but found \"{@words[@at]}\"")
}

// Takes the next word, as whatever `read` makes of it.
pub fn Words.next<T>(edit self, wanted: Str, read: fn(Str) -> T?) -> T {
  if @is_done() { fail @expected(wanted) }
  value = read(@words[@at]) else fail @expected(wanted)
  @at += 1
  value
}

// Takes the next word if it's this one.
pub fn Words.skip(edit self, word: Str) -> Bool {
  if @is_done() or @words[@at] != word { return false }
  @at += 1
  true
}

pub fn Words.word(edit self, wanted: Str) -> Text { @next<Text>(wanted, word => copy word) }

pub fn Words.length(edit self, ruler: Ruler) -> Length {
  has_fraction = @words.get(@at + 1) is some(second) and second.has('/')
  count = if has_fraction { 2 } else { 1 }
  if @is_done() { fail @expected("a length") }
  amount = @words[@at..@at + count]
  length = ruler.read(amount) else fail @mistake(
    "\"{amount.join(" ")}\" isn't a length like 2, 0.75 or 1 1/2, above 0 and up to a kilometer"
  )

  @at += count
  length
}

// Takes as many groups of slices as there are, and at least one.
pub fn Words.selection(edit self) -> Selection {
  var groups: List<Group> = [
    @next("slices like 3, 2-5, odd, even or all", word => read_group(word)),
  ]
  while not @is_done() and read_group(@words[@at]) is some(group) {
    groups.push(group)
    @at += 1
  }

  Selection { line: @line, groups }
}

pub fn Words.finish(self) {
  if not @is_done() { fail @expected("the end of the line") }
}
