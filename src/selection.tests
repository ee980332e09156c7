fn numbers(text: Str, count: Int) -> List<Number> {
  Selection { line: 1, groups: text.words().filter_map(word => read_group(word)) }.numbers(count)
}

test "groups name slices in the order that they're written" {
  expect numbers("3 1 5-7 4-2", 7) == [3, 1, 5, 6, 7, 4, 3, 2]
  expect numbers("even odd", 5) == [2, 4, 1, 3, 5]
  expect numbers("all", 3) == [1, 2, 3]
}

test "what isn't a group is refused" {
  expect read_group(each("0", "-1", "1-", "1-2-3", "1.5", "1,2", "first")) is none
}

test "a selection has just the slices that it lists" {
  group = read_group(each("2", "2-4", "4-2", "odd", "even", "all")) else panic("it's a group")
  selection = Selection { line: 1, groups: [group, :run(6, 6)] }
  number = each(1..8)
  expect selection.has(number) == selection.numbers(7).has(number)
}
