// Packs the selected lanes of a row together, and says in what terms that's proved.

import cpu/filters

pub const lanes = 16

// How many of a mask's bits are set below bit `end`, which is where that bit's lane is packed.
pub spec fn bits_below(mask: u64, end: Int) -> Int {
  claim 0 <= result <= max(end, 0)

  if end <= 0 { 0 } else { bits_below(mask, end - 1) + Int(has_bit(mask, end - 1)) }
}

// Writes the row's selected items at `at`, and may overwrite the rest of a row's length.
pub inline fn pack(row: [u32; lanes], selected: u16, edit to: [u32], at: Size) {
  claim at + lanes <= to.size
    and to[..at] == (old to)[..at]
    and to[at + lanes..] == (old to)[at + lanes..]
  claim every k in 0..lanes {
    if has_bit(selected, k) { to[at + bits_below(selected, k)] == row[k] }
  }

  to[at..at + lanes].copy_from(filters.compress_u32(row, selected))
}

pub proof fn row_bits_add_up(selected: u16) {
  claim selected.count_ones() == bits_below(selected, lanes)
  claim every k in 0..lanes {
    if has_bit(selected, k) { bits_below(selected, k) < selected.count_ones() }
  }
}

pub proof fn word_bits_add_up(word: u64) { claim word.count_ones() == bits_below(word, 64) }
