type Few = u32 where it < 3

// Long enough to fill some words of a selection, and to end anywhere in the next.
fn stretched(pattern: [Few]) -> List<u32> { pattern.repeat(13).map(item => u32(item)) }

fn numbers_below(size: Size) -> List<u32> { List.filled_by(size, i => u32(i)) }

test "the wanted items are found, and their results go back in their places" (pattern: [Few]) {
  items = stretched(pattern)
  indexes = equal_to(items, 1).indexes()
  expect indexes == numbers_below(items.size).filter(i => items[i] == 1)

  var changed = copy items
  put_back(picked(items, indexes).map(item => item + 6), indexes, edit changed)
  expect changed == items.map(item => if item == 1 { 7 } else { item })
}

test "items are picked by a limit or by their marks, in order" (pattern: [Few]) {
  marks = stretched(pattern)
  numbers = numbers_below(marks.size)
  expected = numbers.filter(i => marks[i] >= 1)
  expect at_least(marks, 1).indexes() == expected
  expect all_but(marks, 0).of(numbers) == expected

  var either = equal_to(marks, 1)
  either.add(equal_to(marks, 2))
  expect either.indexes() == expected

  var found = List<u32>.filled(expected.size, 0)
  pick(marks, expected, edit found)
  expect found == picked(marks, expected)
}
