// Holds a number for each copy of some keys, in a column for each copy, so that a SIMD instruction
// can work on many keys at once.

import cpu/simd512
import ./picks

// Marks a copy that has no shard. No shard has this number.
pub const blank: u32 = 0xffff_ffff

pub type Columns { pub readonly key_count: Size, pub readonly copies: Size, items: List<u32> }
  claim @key_count * @copies <= @items.size

// Copy `number` of the key at `index`.
pub spec fn Columns.at(self, number: Int, index: Int) -> u32 {
  @items.get(number * @key_count + index) else blank
}

pub spec fn Columns.has_shape(self, key_count: Int, copies: Int) -> Bool {
  @key_count == key_count and @copies == copies
}

pub fn Columns.new() -> Columns { Columns { key_count: 0, copies: 0, items: [] } }

// Changes the shape, and keeps the memory. The items are left as they happen to be.
pub fn Columns.reshape(edit self, key_count: Size, copies: Size) {
  claim @has_shape(key_count, copies)

  @items.grow_to(key_count * copies, 0)
  (@key_count, @copies) = (key_count, copies)
}

pub fn Columns.column(self, number: Size) -> edit [u32] { @items.chunk(number, @key_count) }

// Gives all of each key's copies the same item.
pub fn Columns.fill_columns(edit self, items: [u32]) {
  require items.size == @key_count
  claim @has_shape(old @key_count, old @copies)
  claim every number in 0..@copies {
    every i, item in items { @at(number, i) == item }
  }

  for number in 0..@copies { @column(number).copy_from(items) }
}

// Returns the columns of just the keys at these indexes.
pub fn Columns.picked(self, indexes: [u32]) -> Columns {
  claim result.has_shape(indexes.size, @copies)
  claim every number in 0..@copies {
    every n, index in indexes {
      index < @key_count and result.at(number, n) == @at(number, index)
    }
  }

  var part = Columns()
  part.reshape(indexes.size, @copies)
  for number in 0..@copies {
    picks.pick(@column(number), indexes, edit part.column(number))
  }

  part
}

pub fn Columns.put_back(edit self, part: Columns, indexes: [u32]) {
  claim @has_shape(old @key_count, old @copies)
  claim every number in 0..@copies { @is_put_back(old self, part, indexes, number) }

  for number in 0..@copies {
    invariant every later in number..@copies { @has_column_of(old self, later) }

    picks.put_back(part.column(number), indexes, edit @column(number))
  }
}

pub spec fn Columns.is_put_back(
  self,
  before: Columns,
  part: Columns,
  indexes: [u32],
  number: Int,
) -> Bool {
  (if picks.is_increasing(indexes) {
    every n, index in indexes { @at(number, index) == part.at(number, n) }
  })
    and every i in 0..@key_count {
      @at(number, i) == before.at(number, i) or any index in indexes { index == i }
    }
}

pub spec fn Columns.has_column_of(self, other: Columns, number: Int) -> Bool {
  every i in 0..@key_count { @at(number, i) == other.at(number, i) }
}

// Gives each key the shard that it drew as its first blank copy, unless it's on that shard already.
pub fn Columns.accept(edit self, edit drawn: [u32]) {
  claim @has_shape(old @key_count, old @copies)
  claim every number in 0..@copies { @has_accepted(old self, old drawn, number) }

  for number in 0..@copies {
    invariant @has_shape(old @key_count, old @copies)
    invariant every done in 0..number { @has_accepted(old self, old drawn, done) }
    invariant every later in number..@copies { @has_column_of(old self, later) }
    invariant every i, shard in drawn { shard == (old self).passed_on(number, i, (old drawn)[i]) }

    offer(edit drawn, edit @column(number))
  }
}

// What's left of a key's draw once it has been offered to the columns before `number`.
pub spec fn Columns.passed_on(self, number: Int, index: Int, shard: u32) -> u32 {
  if number <= 0 { return shard }
  held = @at(number - 1, index)
  if held == blank or held == shard { blank } else { @passed_on(number - 1, index, shard) }
}

// Each blank that was in column `number` now has what was left of its key's draw.
pub spec fn Columns.has_accepted(self, before: Columns, drawn: [u32], number: Int) -> Bool {
  every i, shard in drawn {
    held = before.at(number, i)
    @at(number, i) == if held == blank { before.passed_on(number, i, shard) } else { held }
  }
}

// The same for the draws in column `number`, when only the columns before it have been filled in.
pub fn Columns.accept_column(edit self, number: Size) {
  require number < @copies
  spec drawn = (old self).column(number)
  claim @has_shape(old @key_count, old @copies)
  claim every earlier in 0..number { @has_accepted(old self, drawn, earlier) }
  claim every i, shard in drawn { @at(number, i) == (old self).passed_on(number, i, shard) }

  count = @key_count
  spec before = self
  @items.edit_split(number * count, (edit earlier, edit rest) => {
    for column in 0..number {
      invariant every done in 0..column {
        every i, shard in drawn {
          earlier[done * count + i]
            == if before.at(done, i) == blank {
              before.passed_on(done, i, shard)
            } else {
              before.at(done, i)
            }
        }
      }

      invariant earlier[column * count..] == before.items[column * count..number * count]
      invariant every i, shard in drawn { rest[i] == before.passed_on(column, i, shard) }

      offer(edit rest[..count], edit earlier.chunk(column, count))
    }
  })
}

// A draw is blanked once it has been taken, or has met the same shard.
simd fn offer(edit drawn: [u32], edit column: [u32]) {
  require drawn.size == column.size
  claim every i, held in old column {
    shard = (old drawn)[i]
    column[i] == (if held == blank { shard } else { held })
      and drawn[i] == if held == blank or held == shard { blank } else { shard }
  }

  simd512.enable()
  for i in 0..drawn.size {
    held = if column[i] == blank { drawn[i] } else { column[i] }
    drawn[i] = if held == drawn[i] { blank } else { drawn[i] }
    column[i] = held
  }
}

// Blanks the shards that a key has in both.
pub simd fn blank_shared(edit a: Columns, edit b: Columns) {
  require a.key_count == b.key_count
  claim a.has_shape(old a.key_count, old a.copies) and b.has_shape(old b.key_count, old b.copies)
  claim every number in 0..a.copies { a.lost_shared(old a, number, old b, b.copies) }
  claim every number in 0..b.copies { b.lost_shared(old b, number, old a, a.copies) }

  simd512.enable()
  for a_number in 0..a.copies {
    for b_number in 0..b.copies {
      invariant every number in 0..a.copies {
        if number != a_number {
          a.lost_shared(old a, number, old b, if number < a_number { b.copies } else { 0 })
        }
      }

      invariant a.lost_shared(old a, a_number, old b, b_number)
      invariant every number in 0..b.copies {
        b.lost_shared(old b, number, old a, a_number + Int(number < b_number))
      }

      blank_equal(edit a, a_number, edit b, b_number)
    }
  }
}

inline fn blank_equal(edit a: Columns, a_number: Size, edit b: Columns, b_number: Size) {
  require a.key_count == b.key_count
  proved require a_number < a.copies, b_number < b.copies
  claim a.has_shape(old a.key_count, old a.copies) and b.has_shape(old b.key_count, old b.copies)
  claim every number in 0..a.copies { number == a_number or a.has_column_of(old a, number) }
  claim every number in 0..b.copies { number == b_number or b.has_column_of(old b, number) }
  claim every i in 0..a.key_count {
    (left, right) = ((old a).at(a_number, i), (old b).at(b_number, i))
    a.at(a_number, i) == (if left == right { blank } else { left })
      and b.at(b_number, i) == if left == right { blank } else { right }
  }

  edit left = a.column(a_number)
  edit right = b.column(b_number)
  for i in 0..left.size {
    is_shared = left[i] == right[i]
    left[i] = if is_shared { blank } else { left[i] }
    right[i] = if is_shared { blank } else { right[i] }
  }
}

pub spec fn Columns.has_no_repeats(self, index: Int) -> Bool {
  every later in 0..@copies {
    every earlier in 0..later { @at(earlier, index) != @at(later, index) }
  }
}

// Column `number` is as it was, but for the shards that a key has in `other`'s first columns. It
// says nothing of a key that has a shard twice.
pub spec fn Columns.lost_shared(
  self,
  before: Columns,
  number: Int,
  other: Columns,
  columns: Int,
) -> Bool {
  every i in 0..@key_count {
    shard = before.at(number, i)
    is_shared = any column in 0..columns { other.at(column, i) == shard }
    if before.has_no_repeats(i) and other.has_no_repeats(i) {
      @at(number, i) == if is_shared { blank } else { shard }
    }
  }
}

// Writes each key's items in turn.
pub simd fn Columns.interleave(self, edit rows: [u32]) {
  require rows.size == @key_count * @copies
  claim every number in 0..@copies {
    every i in 0..@key_count { rows[i * @copies + number] == @at(number, i) }
  }

  simd512.enable()

  // With a fixed number of copies, this is done by shuffling vectors.
  match @copies {
    1 => rows.copy_from(@column(0))
    2 => {
      (a, b) = (@column(0), @column(1))
      for i in 0..a.size { (rows[2 * i], rows[2 * i + 1]) = (a[i], b[i]) }
    }
    3 => {
      (a, b, c) = (@column(0), @column(1), @column(2))
      for i in 0..a.size {
        (rows[3 * i], rows[3 * i + 1], rows[3 * i + 2]) = (a[i], b[i], c[i])
      }
    }
    else => {
      for number in 0..@copies {
        for i, item in @column(number) { rows[i * @copies + number] = item }
      }
    }
  }
}
