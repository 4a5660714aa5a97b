// Holds a number for each copy of some keys, in a column for each copy, so that a SIMD instruction
// can work on many keys at once.

import cpu/simd512
import ./picks

// Marks a copy that has no shard. No shard has this number.
pub const blank: u32 = 0xffff_ffff

pub type Columns { pub readonly key_count: Size, pub readonly copies: Size, items: List<u32> }

pub fn Columns.new() -> Columns { Columns { key_count: 0, copies: 0, items: [] } }

// Changes the shape, and keeps the memory. The items are left as they happen to be.
pub fn Columns.reshape(edit self, key_count: Size, copies: Size) {
  @items.grow_to(key_count * copies, 0)
  (@key_count, @copies) = (key_count, copies)
}

pub fn Columns.column(self, number: Size) -> edit [u32] { @items.chunk(number, @key_count) }

// Returns the columns of just the keys at these indexes.
pub fn Columns.picked(self, indexes: [u32]) -> Columns {
  var part = Columns()
  part.reshape(indexes.size, @copies)
  for number in 0..@copies {
    picks.pick(@column(number), indexes, edit part.column(number))
  }

  part
}

pub fn Columns.put_back(edit self, part: Columns, indexes: [u32]) {
  for number in 0..@copies {
    picks.put_back(part.column(number), indexes, edit @column(number))
  }
}

// Gives each key the shard that it drew as its first blank copy, unless it's on that shard already.
pub fn Columns.accept(edit self, edit drawn: [u32]) {
  for number in 0..@copies { offer(edit drawn, edit @column(number)) }
}

// The same for the draws in column `number`, when only the columns before it have been filled in.
pub fn Columns.accept_column(edit self, number: Size) {
  count = @key_count
  @items.edit_split(number * count, (edit earlier, edit rest) => {
    for column in 0..number { offer(edit rest[..count], edit earlier.chunk(column, count)) }
  })
}

// A draw is blanked once it has been taken, or has met the same shard.
simd fn offer(edit drawn: [u32], edit column: [u32]) {
  require drawn.size == column.size

  simd512.enable()
  for i in 0..drawn.size {
    held = if column[i] == blank { drawn[i] } else { column[i] }
    drawn[i] = if held == drawn[i] { blank } else { drawn[i] }
    column[i] = held
  }
}

// Returns a copy that's blank wherever `other` has the same item for that key.
pub simd fn Columns.without(self, other: Columns) -> Columns {
  require other.key_count == @key_count

  simd512.enable()
  var rest = copy self
  for number in 0..@copies {
    edit column = rest.column(number)
    for other_number in 0..other.copies {
      unwanted = other.column(other_number)
      for i in 0..column.size {
        column[i] = if column[i] == unwanted[i] { blank } else { column[i] }
      }
    }
  }

  rest
}

pub fn Columns.interleaved(self) -> List<u32> {
  var rows = List<u32>.filled(@key_count * @copies, 0)
  @interleave(edit rows)
  rows
}

// Writes each key's items in turn.
pub simd fn Columns.interleave(self, edit rows: [u32]) {
  require rows.size == @key_count * @copies

  simd512.enable()

  // With a fixed number of copies, this is done by shuffling vectors.
  match @copies {
    1 => rows.copy_from(@column(0))
    2 => {
      (a, b) = (@column(0), @column(1))
      for i in 0..a.size { (rows[2 * i], rows[2 * i + 1]) = (a[i], b[i]) }
    }
    3 => {
      (a, b, c) = (@column(0), @column(1), @column(2))
      for i in 0..a.size {
        (rows[3 * i], rows[3 * i + 1], rows[3 * i + 2]) = (a[i], b[i], c[i])
      }
    }
    else => {
      for number in 0..@copies {
        for i, item in @column(number) { rows[i * @copies + number] = item }
      }
    }
  }
}
