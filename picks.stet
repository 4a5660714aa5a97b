// Picks out the few items of a list that need more work, and puts their results back.

import masks
import cpu/filters
import cpu/simd
import cpu/simd512

const lanes = 16

// Which items of a list passed a test, as a bit for each.
pub type Selection { words: List<u64>, pub readonly count: Size }

// The test runs in SIMD lanes if the caller is a `simd fn`.
pub inline fn select(size: Size, test: fn(Size) -> Bool) -> Selection {
  simd512.enable()
  var words = List<u64>.filled(size.ceil_div(64), 0), count: Size = 0, at: Size = 0
  while at + 64 <= size {
    word = masks.bitmask_x64(k => test(at + k))
    words[at / 64] = word
    count += word.count_ones()
    at += 64
  }

  for i in at..size {
    words[i / 64] |= u64(Int(test(i))) << (i % 64)
    count += Int(test(i))
  }

  Selection { words, count }
}

// Also selects what `other` does.
pub simd fn Selection.add(edit self, other: Selection) {
  require other.words.size == @words.size

  var count: Size = 0
  for i, edit word in @words {
    word |= other.words[i]
    count += word.count_ones()
  }

  @count = count
}

// Returns `item(i)` for each selected i. The first `whole_words` are done a row at a time, so there
// `item` is also asked about those that aren't selected.
inline fn Selection.gather(self, whole_words: Size, item: fn(Size) -> u32) -> List<u32> {
  simd512.enable()
  var kept = List<u32>.filled(@count + lanes, 0), size: Size = 0
  for number, word in @words[..whole_words] {
    if word == 0 { continue }
    for quarter in 0..4 {
      selected = u16.wrap(word >> (lanes * quarter))
      var row = [u32(0); lanes]
      for k in 0..lanes { row[k] = item(64 * number + lanes * quarter + k) }
      kept[size..size + lanes].copy_from(filters.compress_u32(row, selected))
      size += selected.count_ones()
    }
  }

  if whole_words < @words.size {
    var word = @words[whole_words]
    while word != 0 {
      kept[size] = item(64 * whole_words + masks.first_set_bit(word))
      size += 1
      word = masks.clear_first_set_bit(word)
    }
  }

  kept.truncate(@count)
  kept
}

pub simd fn Selection.indexes(self) -> List<u32> {
  require @words.size <= 1 << 26

  @gather(@words.size, i => u32(i))
}

// Returns the selected items of a list that's as long as the one that was tested.
pub simd fn Selection.of(self, items: [u32]) -> List<u32> {
  require items.size.ceil_div(64) == @words.size

  @gather(items.size / 64, i => items[i])
}

pub simd fn equal_to(items: [u32], wanted: u32) -> Selection {
  select(items.size, i => items[i] == wanted)
}

pub simd fn at_least(items: [u32], limit: u32) -> Selection {
  select(items.size, i => items[i] >= limit)
}

pub simd fn all_but(items: [u32], unwanted: u32) -> Selection {
  select(items.size, i => items[i] != unwanted)
}

pub fn picked<T: Plain>(items: [T], indexes: [u32]) -> List<T> { indexes.map(i => items[i]) }

// The same, into a list that's there already.
pub simd fn pick(items: [u32], indexes: [u32], edit to: [u32]) {
  require to.size == indexes.size

  simd512.enable()
  simd.enable_gathers()
  var at: Size = 0
  while at + lanes <= indexes.size {
    var row = [u32(0); lanes], found = [u32(0); lanes]
    for k in 0..lanes { row[k] = indexes[at + k] }
    for k in 0..lanes { found[k] = items[Int(row[k])] }
    for k in 0..lanes { to[at + k] = found[k] }
    at += lanes
  }

  for n in at..indexes.size { to[n] = items[indexes[n]] }
}

pub fn put_back(results: [u32], indexes: [u32], edit items: [u32]) {
  require results.size == indexes.size

  for n, i in indexes { items[i] = results[n] }
}
