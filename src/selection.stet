// How a plan names slices, which are numbered from 1 in the order that they're sawn.

pub type Number = Int where it >= 1

pub type Group =
  | run(first: Number, last: Number)  // It may count up or down.
  | odd
  | even
  | all

pub data Selection { line: Int, groups: List<Group> } where groups.size > 0

pub fn read_number(word: Str) -> Number? { Number.of(try word.parse_digits(10)) }

pub fn read_group(word: Str) -> Group? {
  match word {
    "odd" => :odd
    "even" => :even
    "all" => :all
    else => {
      (first, last) = word.cut('-')
      :run(try read_number(first), try read_number(last else first))
    }
  }
}

fn Group.fewest_slices(self) -> Number {
  match self {
    :run(first, last) => max(first, last)
    :even => 2
    :odd | :all => 1
  }
}

// How many slices there have to be for each group to name real ones.
pub fn Selection.fewest_slices(self) -> Number {
  @groups.map(group => group.fewest_slices()).max() else panic("a selection has a group")
}

fn Group.has(self, number: Number) -> Bool {
  match self {
    :run(first, last) => min(first, last) <= number <= max(first, last)
    :odd => number % 2 == 1
    :even => number % 2 == 0
    :all => true
  }
}

pub fn Selection.has(self, number: Number) -> Bool { @groups.any(group => group.has(number)) }

// The slices in the order that they're named, when `count` were sawn.
pub fn Selection.numbers(self, count: Int) -> List<Number> {
  require count >= @fewest_slices()

  var numbers = List<Number>()
  for group in @groups {
    match group {
      :run(first, last) if first <= last => for number in first..=last { numbers.push(number) }
      :run(first, last) => for number in reverse last..=first { numbers.push(number) }
      :odd => for number in 1..=count by 2 { numbers.push(number) }
      :even => for number in 2..=count by 2 { numbers.push(number) }
      :all => for number in 1..=count { numbers.push(number) }
    }
  }

  numbers
}
