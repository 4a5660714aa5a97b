// Picks out the few items of a list that need more work, and puts their results back.

part proofs/picks

import masks
import cpu/simd
import cpu/simd512
import ./packing { bits_below, lanes, pack }

// Which items of a list passed a test, as a bit for each.
pub type Selection { words: List<u64>, pub readonly size: Size, pub readonly count: Size }
  claim @words.size == @size.ceil_div(64) and @count == @words.sum(word => word.count_ones())
  claim every i in @size..64 * @words.size { not is_set(@words, i) }

spec fn is_set(words: [u64], i: Int) -> Bool {
  0 <= i < 64 * words.size and has_bit(words[i / 64], i % 64)
}

pub spec fn Selection.has(self, i: Int) -> Bool { is_set(@words, i) }

// The items that are selected, in order.
pub spec fn Selection.kept(self, items: [u32]) -> [u32] {
  last = items.last() else return []
  earlier = @kept(items[..items.size - 1])
  if @has(items.size - 1) { earlier + [last] } else { earlier }
}

pub spec fn is_increasing(indexes: [u32]) -> Bool {
  every later in 0..indexes.size {
    every earlier in 0..later { indexes[earlier] < indexes[later] }
  }
}

// The test runs in SIMD lanes if the caller is a `simd fn`.
pub inline fn select(size: Size, test: fn(Size) -> Bool) -> Selection {
  claim result.size == size and every i in 0..size { result.has(i) == test(i) }

  simd512.enable()
  var words = List<u64>.filled(size.ceil_div(64), 0), count: Size = 0, at: Size = 0
  while at + 64 <= size {
    invariant at % 64 == 0 and at <= size and words.size == size.ceil_div(64)
    invariant count == words.sum(word => word.count_ones())
    invariant every i in 0..at { is_set(words, i) == test(i) }
    invariant every number in at / 64..words.size { words[number] == 0 }

    word = masks.bitmask_x64(k => test(at + k))
    words[at / 64] = word
    count += word.count_ones()
    at += 64
  }

  for i in at..size {
    invariant words.size == size.ceil_div(64) and count == words.sum(word => word.count_ones())
    invariant every done in 0..i { is_set(words, done) == test(done) }
    invariant every later in i..64 * words.size { not is_set(words, later) }

    passes = test(i)
    proof setting_a_bit(words[i / 64], i % 64, passes)
    words[i / 64] |= u64(Int(passes)) << (i % 64)
    count += Int(passes)
  }

  Selection { words, size, count }
}

// Also selects what `other` does.
pub simd fn Selection.add(edit self, other: Selection) {
  require other.size == @size
  claim @size == old @size
    and every i in 0..@size { @has(i) == ((old self).has(i) or other.has(i)) }

  var count: Size = 0
  for i, edit word in @words {
    word |= other.words[i]
    count += word.count_ones()
  }

  @count = count
  prove every number, word in @words { word == (old @words)[number] | other.words[number] }
  prove every i in 0..64 * @words.size {
    is_set(@words, i) == (is_set(old @words, i) or is_set(other.words, i))
  }
}

// Returns `item(i)` for each selected i. The first `whole_words` are done a row at a time, so there
// `item` is also asked about those that aren't selected.
inline fn Selection.gather(self, whole_words: Size, item: fn(Size) -> u32) -> List<u32> {
  proved require @words.size - 1 <= whole_words <= @words.size
  claim result.size == rank(@words, @size)
  claim every i in 0..@size {
    if @has(i) {
      rank(@words, i) < result.size and result[rank(@words, i)] == item(i)
    }
  }

  simd512.enable()
  proof count_is_rank(self)
  var kept = List<u32>.filled(@count + lanes, 0), size: Size = 0
  for number, word in @words[..whole_words] {
    invariant kept.size == @count + lanes and size == rank(@words, 64 * number)
    invariant every i in 0..64 * number {
      if @has(i) { rank(@words, i) < size and kept[rank(@words, i)] == item(i) }
    }

    proof if word == 0 { ranks_in_gap(@words, 64 * number, 64 * number + 64) }
    if word == 0 { continue }
    for quarter in 0..4 {
      spec start = 64 * number + lanes * quarter

      invariant kept.size == @count + lanes and size == rank(@words, start)
      invariant every i in 0..start {
        if @has(i) { rank(@words, i) < size and kept[rank(@words, i)] == item(i) }
      }

      selected = u16.wrap(word >> (lanes * quarter))
      var row = [u32(0); lanes]
      for k in 0..lanes { row[k] = item(64 * number + lanes * quarter + k) }
      pack(row, selected, edit kept, size)
      proof ranks_in_row(@words, number, quarter, selected)
      prove every i in start..start + lanes {
        if @has(i) { kept[rank(@words, i)] == row[i - start] }
      }

      size += selected.count_ones()
    }
  }

  if whole_words < @words.size {
    var word = @words[whole_words]
    spec var from = 64 * whole_words
    while word != 0 {
      invariant 64 * whole_words <= from <= 64 * @words.size
      invariant kept.size == @count + lanes and size == rank(@words, from)
      invariant every k in 0..64 {
        has_bit(word, k) == (64 * whole_words + k >= from and has_bit(@words[whole_words], k))
      }

      invariant every i in 0..from {
        if @has(i) { rank(@words, i) < size and kept[rank(@words, i)] == item(i) }
      }

      next = 64 * whole_words + masks.first_set_bit(word)
      proof ranks_in_gap(@words, from, next)
      kept[size] = item(next)
      size += 1
      word = masks.clear_first_set_bit(word)
      spec from = next + 1
    }

    prove every i in from..64 * @words.size { not @has(i) }
  }

  kept.truncate(@count)
  prove every i in 0..@size {
    if @has(i) { rank(@words, i) < @count }
  } by {
    rank_rises(@words, i + 1, @size)
  }

  kept
}

pub simd fn Selection.indexes(self) -> List<u32> {
  require @words.size <= 1 << 26
  claim is_increasing(result) and every index in result { index < @size and @has(index) }
  claim every i in 0..@size {
    if @has(i) { result.has(u32(i)) }
  }

  indexes = @gather(@words.size, i => u32(i))
  proof ranked_indexes(@words, @size, indexes)
  indexes
}

// Returns the selected items of a list that's as long as the one that was tested.
pub simd fn Selection.of(self, items: [u32]) -> List<u32> {
  require items.size == @size
  claim result == @kept(items)

  kept = @gather(items.size / 64, i => items[i])
  proof ranked_items(self, items, kept)
  kept
}

pub simd fn equal_to(items: [u32], wanted: u32) -> Selection {
  claim result.size == items.size and every i, item in items { result.has(i) == (item == wanted) }

  select(items.size, i => items[i] == wanted)
}

pub simd fn at_least(items: [u32], limit: u32) -> Selection {
  claim result.size == items.size and every i, item in items { result.has(i) == (item >= limit) }

  select(items.size, i => items[i] >= limit)
}

pub simd fn all_but(items: [u32], unwanted: u32) -> Selection {
  claim result.size == items.size and every i, item in items { result.has(i) == (item != unwanted) }

  select(items.size, i => items[i] != unwanted)
}

pub fn picked<T: Plain>(items: [T], indexes: [u32]) -> List<T> {
  claim result.size == indexes.size
  claim every n, i in indexes { i < items.size and identical(result[n], items[i]) }

  indexes.map(i => items[i])
}

// The same, into a list that's there already.
pub simd fn pick(items: [u32], indexes: [u32], edit to: [u32]) {
  require to.size == indexes.size
  claim every n, i in indexes { i < items.size and to[n] == items[i] }

  simd512.enable()
  simd.enable_gathers()
  var at: Size = 0
  while at + lanes <= indexes.size {
    var row = [u32(0); lanes], found = [u32(0); lanes]
    for k in 0..lanes { row[k] = indexes[at + k] }
    for k in 0..lanes { found[k] = items[Int(row[k])] }
    for k in 0..lanes { to[at + k] = found[k] }
    at += lanes
  }

  for n in at..indexes.size { to[n] = items[indexes[n]] }
}

pub fn put_back(results: [u32], indexes: [u32], edit items: [u32]) {
  require results.size == indexes.size
  claim if is_increasing(indexes) {
    every n, i in indexes { i < items.size and items[i] == results[n] }
  }

  claim every i, item in items {
    item == (old items)[i] or any index in indexes { index == i }
  }

  for n, i in indexes { items[i] = results[n] }
}
