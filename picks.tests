type Few = u32 where it < 3

test "the wanted items are found, and their results go back in their places" (pattern: [Few]) {
  items = pattern.repeat(5).map(item => u32(item))
  indexes = indexes_of(items, 1)
  expect indexes == List.filled_by(items.size, i => u32(i)).filter(i => items[i] == 1)

  var changed = copy items
  put_back(picked(items, indexes).map(item => item + 6), indexes, edit changed)
  expect changed == items.map(item => if item == 1 { 7 } else { item })
}

test "items are picked by a limit or by their marks, in order" (pattern: [Few]) {
  marks = pattern.repeat(5).map(item => u32(item))
  numbers = List.filled_by(marks.size, i => u32(i))
  expected = numbers.filter(i => marks[i] >= 1)
  expect indexes_from(marks, 1) == expected

  var list: List<u32> = [9]
  extend_unless(edit list, numbers, marks, 0)
  expect list == [9] + expected
}
