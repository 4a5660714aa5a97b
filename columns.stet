// Holds a number for each copy of some keys, in a column for each copy, so that a SIMD instruction
// can work on many keys at once.

import cpu/simd512
import ./picks

// Marks a copy that has no shard. No shard has this number.
pub const blank: u32 = 0xffff_ffff

pub type Columns { pub readonly key_count: Size, pub readonly copies: Size, items: List<u32> }

pub fn Columns.new() -> Columns { Columns { key_count: 0, copies: 0, items: [] } }

// Changes the shape, and keeps the memory. The items are left as they happen to be.
pub fn Columns.reshape(edit self, key_count: Size, copies: Size) {
  @items.grow_to(key_count * copies, 0)
  (@key_count, @copies) = (key_count, copies)
}

pub fn Columns.column(self, number: Size) -> edit [u32] { @items.chunk(number, @key_count) }

// Returns the columns of just the keys at these indexes.
pub fn Columns.picked(self, indexes: [u32]) -> Columns {
  var part = Columns()
  part.reshape(indexes.size, @copies)
  for number in 0..@copies {
    picks.pick(@column(number), indexes, edit part.column(number))
  }

  part
}

pub fn Columns.put_back(edit self, part: Columns, indexes: [u32]) {
  for number in 0..@copies {
    picks.put_back(part.column(number), indexes, edit @column(number))
  }
}

// Gives each key the shard that it drew as its first blank copy, unless it's on that shard already.
pub fn Columns.accept(edit self, edit drawn: [u32]) {
  for number in 0..@copies { offer(edit drawn, edit @column(number)) }
}

// The same for the draws in column `number`, when only the columns before it have been filled in.
pub fn Columns.accept_column(edit self, number: Size) {
  count = @key_count
  @items.edit_split(number * count, (edit earlier, edit rest) => {
    for column in 0..number { offer(edit rest[..count], edit earlier.chunk(column, count)) }
  })
}

// A draw is blanked once it has been taken, or has met the same shard.
simd fn offer(edit drawn: [u32], edit column: [u32]) {
  require drawn.size == column.size

  simd512.enable()
  for i in 0..drawn.size {
    held = if column[i] == blank { drawn[i] } else { column[i] }
    drawn[i] = if held == drawn[i] { blank } else { drawn[i] }
    column[i] = held
  }
}

// Blanks the shards that a key has in both.
pub simd fn blank_shared(edit a: Columns, edit b: Columns) {
  require a.key_count == b.key_count

  simd512.enable()
  for a_number in 0..a.copies {
    for b_number in 0..b.copies {
      edit left = a.column(a_number)
      edit right = b.column(b_number)
      for i in 0..left.size {
        is_shared = left[i] == right[i]
        left[i] = if is_shared { blank } else { left[i] }
        right[i] = if is_shared { blank } else { right[i] }
      }
    }
  }
}

// Writes each key's items in turn.
pub simd fn Columns.interleave(self, edit rows: [u32]) {
  require rows.size == @key_count * @copies

  simd512.enable()

  // With a fixed number of copies, this is done by shuffling vectors.
  match @copies {
    1 => rows.copy_from(@column(0))
    2 => {
      (a, b) = (@column(0), @column(1))
      for i in 0..a.size { (rows[2 * i], rows[2 * i + 1]) = (a[i], b[i]) }
    }
    3 => {
      (a, b, c) = (@column(0), @column(1), @column(2))
      for i in 0..a.size {
        (rows[3 * i], rows[3 * i + 1], rows[3 * i + 2]) = (a[i], b[i], c[i])
      }
    }
    else => {
      for number in 0..@copies {
        for i, item in @column(number) { rows[i * @copies + number] = item }
      }
    }
  }
}
