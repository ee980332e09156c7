// How a plan names slices, which are numbered from 1 in the order that they're sawn.

part proofs/selection

pub type Number = Int where it >= 1

pub type Group =
  | run(first: Number, last: Number)  // It may count up or down.
  | odd
  | even
  | all

pub data Selection { line: Int, groups: List<Group> } where groups.size > 0

// The slices that a group stands for, in order, when `count` were sawn.
spec fn Group.named(self, count: Int) -> [Int] {
  match self {
    :run(first, last) if first <= last => range_list(first, last + 1)
    :run(first, last) => range_list(last, first + 1).reversed()
    :odd => range_list(0, (count + 1) / 2).map(pair => 2 * pair + 1)
    :even => range_list(0, count / 2).map(pair => 2 * pair + 2)
    :all => range_list(1, count + 1)
  }
}

pub spec fn Selection.named(self, count: Int) -> [Int] {
  @groups.flat_map(group => group.named(count))
}

// Whether the group stands for some slices, and they were all sawn.
spec fn Group.is_within(self, count: Int) -> Bool {
  @named(count).size > 0 and every number in @named(count) { number <= count }
}

pub spec fn Selection.is_within(self, count: Int) -> Bool {
  every group in @groups { group.is_within(count) }
}

pub fn read_number(word: Str) -> Number? { Number.of(try word.parse_digits(10)) }

pub fn read_group(word: Str) -> Group? {
  match word {
    "odd" => :odd
    "even" => :even
    "all" => :all
    else => {
      (first, last) = word.cut('-')
      :run(try read_number(first), try read_number(last else first))
    }
  }
}

fn Group.fewest_slices(self) -> Number {
  claim every count: Size { @is_within(count) == (count >= result) }

  match self {
    :run(first, last) => max(first, last)
    :even => 2
    :odd | :all => 1
  }
}

// How many slices there have to be for each group to name real ones.
pub fn Selection.fewest_slices(self) -> Number {
  claim every count: Size { @is_within(count) == (count >= result) }

  @groups.map(group => group.fewest_slices()).max() else panic("a selection has a group")
}

pub fn Group.has(self, number: Number) -> Bool {
  claim every count: Size {
    if number <= count { result == @named(count).has(number) }
  }

  is_named = match self {
    :run(first, last) => min(first, last) <= number <= max(first, last)
    :odd => number % 2 == 1
    :even => number % 2 == 0
    :all => true
  }

  spec position = match self {
    :run(first, _) => (number - first).abs()
    :odd | :even => (number - 1) / 2
    :all => number - 1
  }

  prove every count: Size {
    if is_named and number <= count { @named(count).get(position) == number }
  }

  is_named
}

pub fn Selection.has(self, number: Number) -> Bool {
  claim every count: Size {
    if number <= count { result == @named(count).has(number) }
  }

  @groups.any(group => group.has(number))
}

fn Group.numbers(self, count: Size) -> List<Number> {
  claim result == @named(count)

  match self {
    :run(first, last) if first <= last => List.filled_by(last - first + 1, at => first + at)
    :run(first, last) => List.filled_by(first - last + 1, at => first - at)
    :odd => List.filled_by((count + 1) / 2, at => 2 * at + 1)
    :even => List.filled_by(count / 2, at => 2 * at + 2)
    :all => List.filled_by(count, at => at + 1)
  }
}

// The slices in the order that they're named, when `count` were sawn.
pub fn Selection.numbers(self, count: Size) -> List<Number> {
  require count >= @fewest_slices()
  claim result == @named(count)

  @groups.flat_map(group => group.numbers(count))
}

// The group's first and last slices, both odd and even. Where groups overlap, the first slice that
// they share is a landmark of one of them, whichever way they count.
fn Group.landmarks(self) -> List<Number> {
  claim @is_marked_by(result)

  match self {
    :run(first, last) => {
      step = (last - first).sign()
      [first, first + step, last - step, last]
    }
    :odd => [1]
    :even => [2]
    :all => [1, 2]
  }
}

pub fn Selection.landmarks(self) -> List<Number> {
  claim @is_marked_by(result)

  @groups.flat_map(group => group.landmarks())
}

// Those of the sorted numbers that the group names, in its own order.
pub fn Group.among(self, numbers: [Number]) -> List<Number> {
  proved require numbers.is_sorted()
  claim every number: Number { result.has(number) == (numbers.has(number) and @has(number)) }

  :run(first, last) = self else return numbers.filter(number => @has(number))
  start = numbers.partition_point(number => number < min(first, last))
  end = numbers.partition_point(number => number <= max(first, last))
  if first <= last { copy numbers[start..end] } else { numbers[start..end].reversed() }
}

pub fn Selection.among(self, numbers: [Number]) -> List<Number> {
  proved require numbers.is_sorted()
  claim every number: Number { result.has(number) == (numbers.has(number) and @has(number)) }

  @groups.flat_map(group => group.among(numbers))
}
