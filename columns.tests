fn columns_of(rows: [List<u32>]) -> Columns {
  var made = Columns()
  made.reshape(rows.size, rows[0].size)
  for i, row in rows {
    for number, item in row { made.column(number)[i] = item }
  }

  made
}

fn Columns.interleaved(self) -> List<u32> {
  var rows = List<u32>.filled(@key_count * @copies, 0)
  @interleave(edit rows)
  rows
}

test "each key's items come out in turn, for any number of copies" {
  copies = each(1..=5)
  rows = List.filled_by(37, i => List.filled_by(copies, number => u32(10 * i + number)))
  expect columns_of(rows).interleaved() == rows.flatten()
}

test "filling the columns gives each key its own item for every copy" {
  var filled = columns_of([[1, 2, 3], [4, 5, 6]])
  filled.fill_columns([7, 8])
  expect filled.interleaved() == [7, 7, 7, 8, 8, 8]
}

test "a draw fills a key's first blank, unless the key is on that shard or has no blank" {
  var chosen = columns_of([[1, blank, blank], [1, 2, blank], [1, 2, blank], [1, 2, 3]])
  var drawn: List<u32> = [7, 7, 2, 7]
  chosen.accept(edit drawn)
  expect chosen.interleaved() == [1, 7, blank, 1, 2, 7, 1, 2, blank, 1, 2, 3]
}

test "a draw that's in the next column fills a key's first blank, unless the key is on that shard" {
  var chosen = columns_of([[1, blank, 7], [1, 2, 7], [1, 2, 1]])
  chosen.accept_column(2)
  expect chosen.interleaved() == [1, 7, blank, 1, 2, 7, 1, 2, blank]
}

test "a key keeps just the shards that it doesn't have in both" {
  var was = columns_of([[1, 2, 3], [4, 5, 6]]), now = columns_of([[3, 4, 1], [6, 5, 4]])
  blank_shared(edit was, edit now)
  expect was.interleaved() == [blank, 2, blank, blank, blank, blank]
  expect now.interleaved() == [blank, 4, blank, blank, blank, blank]
}
