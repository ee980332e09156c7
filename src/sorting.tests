test "slices that aren't in the order are offcuts" {
  sorting = Sorting(5, [4, 1, 2])
  expect sorting.used == [4, 1, 2] and sorting.offcuts == [3, 5]
}

expect Sorting(3, [2, 3, 2]) fails UsedTwice { slice: 2 }
