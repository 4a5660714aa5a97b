// Picks out the few items of a list that need more work, and puts their results back.

import masks
import cpu/filters
import cpu/simd
import cpu/simd512

const lanes = 16

// Returns the numbers below `count` that pass the test, without a branch for each. The test runs in
// SIMD lanes if the caller is a `simd fn`.
pub inline fn indexes_where(count: Size, test: fn(Size) -> Bool) -> List<u32> {
  require count <= u32.max_value()

  simd512.enable()
  var indexes = List<u32>.filled(count, 0), found: Size = 0, at: Size = 0
  while at + lanes <= count {
    passed = masks.bitmask_x16(k => test(at + k))
    var row = [u32(0); lanes]
    for k in 0..lanes { row[k] = u32(at + k) }
    indexes[found..found + lanes].copy_from(filters.compress_u32(row, passed))
    found += passed.count_ones()
    at += lanes
  }

  for i in at..count {
    indexes[found] = u32(i)
    found += Int(test(i))
  }

  indexes.truncate(found)
  indexes
}

// Finds the items that equal `wanted`.
pub simd fn indexes_of(items: [u32], wanted: u32) -> List<u32> {
  indexes_where(items.size, i => items[i] == wanted)
}

// Finds the items that are at least `limit`.
pub simd fn indexes_from(items: [u32], limit: u32) -> List<u32> {
  indexes_where(items.size, i => items[i] >= limit)
}

// Appends each item whose mark isn't `unwanted`.
pub simd fn extend_unless(edit list: List<u32>, items: [u32], marks: [u32], unwanted: u32) {
  require marks.size == items.size

  simd512.enable()
  var size = list.size, at: Size = 0
  list.grow_by(items.size, 0)
  while at + lanes <= items.size {
    wanted = masks.bitmask_x16(k => marks[at + k] != unwanted)
    var row = [u32(0); lanes]
    for k in 0..lanes { row[k] = items[at + k] }
    list[size..size + lanes].copy_from(filters.compress_u32(row, wanted))
    size += wanted.count_ones()
    at += lanes
  }

  for i in at..items.size {
    list[size] = items[i]
    size += Int(marks[i] != unwanted)
  }

  list.truncate(size)
}

pub fn picked<T: Plain>(items: [T], indexes: [u32]) -> List<T> { indexes.map(i => items[i]) }

// The same, into a list that's there already.
pub simd fn pick(items: [u32], indexes: [u32], edit to: [u32]) {
  require to.size == indexes.size

  simd512.enable()
  simd.enable_gathers()
  var at: Size = 0
  while at + lanes <= indexes.size {
    var row = [u32(0); lanes], found = [u32(0); lanes]
    for k in 0..lanes { row[k] = indexes[at + k] }
    for k in 0..lanes { found[k] = items[Int(row[k])] }
    for k in 0..lanes { to[at + k] = found[k] }
    at += lanes
  }

  for n in at..indexes.size { to[n] = items[indexes[n]] }
}

pub fn put_back(results: [u32], indexes: [u32], edit items: [u32]) {
  require results.size == indexes.size

  for n, i in indexes { items[i] = results[n] }
}
