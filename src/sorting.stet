// Sorts a round's slices into those that are glued and the offcuts.
import ./selection { Number }

pub type Sorting {
  pub readonly count: Size,
  pub readonly used: List<Number>,  // from the top of the glue-up down
  pub readonly offcuts: List<Number>,
}
  // Every slice is used exactly once or listed as an offcut, and no slice is made up.
  claim every number in 1..=@count { times(@used, number) + times(@offcuts, number) == 1 }
  claim every number in @used { number <= @count }
  claim every number in @offcuts { number <= @count }

spec fn times(numbers: [Number], number: Int) -> Int { numbers.count(each => each == number) }

pub data UsedTwice { slice: Number }

pub fn Sorting.new(count: Size, order: [Number]) -> Sorting {
  require every number in order { number <= count }
  claim if succeeds { result.count == count and result.used == order }
  claim if fails {
    any number in order { times(order, number) > 1 }
  }

  var is_used = List.filled(count, false)
  for at, number in order {
    invariant every other in 1..=count {
      times(order[..at], other) == if is_used[other - 1] { 1 } else { 0 }
    }

    if is_used[number - 1] { fail UsedTwice { slice: number } }
    is_used[number - 1] = true
  }

  var offcuts = List<Number>()
  for at in 0..count {
    invariant every number in offcuts { number <= at }

    if not is_used[at] { offcuts.push(at + 1) }
  }

  Sorting { count, used: order, offcuts }
}
