// Lemmas about where a selection's items are packed.

part of picks

// How many items are selected below `end`.
spec fn rank(words: [u64], end: Int) -> Int {
  claim 0 <= result <= max(end, 0)

  if end <= 0 { 0 } else { rank(words, end - 1) + Int(is_set(words, end - 1)) }
}

proof fn rank_rises(words: [u64], from: Int, to: Int) {
  require from <= to
  claim rank(words, from) <= rank(words, to)
}

proof fn ranks_in_gap(words: [u64], from: Int, to: Int) {
  require from <= to, every i in from..to { not is_set(words, i) }
  claim rank(words, to) == rank(words, from)
}

proof fn ranks_follow_mask(words: [u64], start: Int, mask: u64, size: Int) {
  require start >= 0, size >= 0, every k in 0..size { is_set(words, start + k) == has_bit(mask, k) }
  decreases size
  claim rank(words, start + size) == rank(words, start) + bits_below(mask, size)

  if size > 0 { ranks_follow_mask(words, start, mask, size - 1) }
}

proof fn ranks_in_row(words: [u64], number: Int, quarter: Int, selected: u16) {
  require 0 <= number < words.size, 0 <= quarter < 4
  require selected == u16.wrap(words[number] >> (lanes * quarter))

  spec start = 64 * number + lanes * quarter
  claim rank(words, start + lanes) == rank(words, start) + selected.count_ones()
  claim every i in start..start + lanes {
    if is_set(words, i) {
      has_bit(selected, i - start)
        and rank(words, i) == rank(words, start) + bits_below(selected, i - start)
        and rank(words, i) < rank(words, start + lanes)
    }
  }

  prove every k in 0..lanes { is_set(words, start + k) == has_bit(selected, k) }
  prove every i in start..=start + lanes {
    rank(words, i) == rank(words, start) + bits_below(selected, i - start)
  }

  packing.row_bits_add_up(selected)
}

proof fn setting_a_bit(word: u64, k: Int, is_on: Bool) {
  require 0 <= k < 64, not has_bit(word, k)

  spec changed = word | (u64(Int(is_on)) <<% k)
  claim changed.count_ones() == word.count_ones() + Int(is_on)
  claim every j in 0..64 {
    has_bit(changed, j) == if j == k { is_on } else { has_bit(word, j) }
  }
}

proof fn count_is_rank(selection: Selection) {
  claim selection.count == rank(selection.words, selection.size)

  ranks_of_words(selection.words, selection.words.size)
  ranks_in_gap(selection.words, selection.size, 64 * selection.words.size)
}

proof fn ranks_of_words(words: [u64], count: Int) {
  require 0 <= count <= words.size
  decreases count
  claim rank(words, 64 * count) == words[..count].sum(word => word.count_ones())

  if count > 0 {
    ranks_of_words(words, count - 1)
    ranks_follow_mask(words, 64 * (count - 1), words[count - 1], 64)
    packing.word_bits_add_up(words[count - 1])
  }
}

proof fn ranked_indexes(words: [u64], end: Int, indexes: [u32]) {
  require end >= 0, rank(words, end) <= indexes.size
  require every i in 0..end {
    if is_set(words, i) {
      rank(words, i) < indexes.size and indexes[rank(words, i)] == i
    }
  }

  decreases end
  claim is_increasing(indexes[..rank(words, end)])
  claim every n in 0..rank(words, end) { indexes[n] < end and is_set(words, indexes[n]) }

  if end > 0 { ranked_indexes(words, end - 1, indexes) }
}

proof fn ranked_items(selection: Selection, items: [u32], kept: [u32]) {
  spec words = selection.words

  require rank(words, items.size) <= kept.size
  require every i, item in items {
    if is_set(words, i) { rank(words, i) < kept.size and kept[rank(words, i)] == item }
  }

  decreases items.size

  claim kept[..rank(words, items.size)] == selection.kept(items)

  if items.size > 0 { ranked_items(selection, items[..items.size - 1], kept) }
}
