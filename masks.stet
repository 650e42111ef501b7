// Sets of a line's runs, in which bit k stands for run k.

pub inline fn first_bits(count: Int) -> u32 {
  proved require 0 <= count < 32
  claim every k in 0..32 { has(result, k) == (k < count) }

  (u32(1) << count) - 1
}

// The bits from `first` to `last`, with both.
pub inline fn bits_between(first: Int, last: Int) -> u32 {
  proved require 0 <= first <= last < 31
  claim every k in 0..32 { has(result, k) == (first <= k <= last) }

  (u32(2) << last) - (u32(1) << first)
}

pub inline fn both(mask: u32, other: u32) -> u32 {
  claim every k in 0..32 { has(result, k) == (has(mask, k) and has(other, k)) }

  mask & other
}

pub inline fn without(mask: u32, other: u32) -> u32 {
  claim every k in 0..32 { has(result, k) == (has(mask, k) and not has(other, k)) }

  mask & ~other
}

pub inline fn lowest_bit(mask: u32) -> Int {
  proved require mask != 0
  claim has(mask, result) and every k in 0..32 { k >= result or not has(mask, k) }

  mask.trailing_zeros()
}

pub inline fn highest_bit(mask: u32) -> Int {
  proved require mask != 0
  claim has(mask, result) and every k in 0..32 { k <= result or not has(mask, k) }

  mask.bit_width() - 1
}

pub inline fn without_lowest(mask: u32) -> u32 {
  proved require mask != 0
  claim every k in 0..32 { has(result, k) == (has(mask, k) and k != lowest_bit(mask)) }

  mask & (mask - 1)
}

pub inline fn either(mask: u32, other: u32) -> u32 {
  claim every k in 0..32 { has(result, k) == (has(mask, k) or has(other, k)) }

  mask | other
}

pub inline fn without_bit(mask: u32, bit: Int) -> u32 {
  proved require has(mask, bit)
  claim every k in 0..32 { has(result, k) == (has(mask, k) and k != bit) }

  mask ^ (u32(1) << bit)
}

pub inline fn moved_up(mask: u32) -> u32 {
  claim every k in 0..32 { has(result, k) == has(mask, k - 1) }

  mask <<% 1
}

pub inline fn moved_down(mask: u32, count: Int) -> u32 {
  proved require 0 <= count < 32
  claim every k in 0..32 { has(result, k) == has(mask, k + count) }

  mask >> count
}

// The first bit after `first` that isn't set.
pub inline fn end_of_stretch(mask: u32, first: Int) -> Int {
  proved require has(mask, first) and not has(mask, 31)
  claim first < result < 32 and not has(mask, result)
  claim every k in 0..32 { k < first or k >= result or has(mask, k) }

  ((mask + (u32(1) << first)) & ~mask).trailing_zeros()
}

// Claims are written in terms of this definition, and proved with this lemma.

pub spec fn has(mask: u32, k: Int) -> Bool {
  opaque

  claim if result { 0 <= k < 32 and mask != 0 }

  0 <= k < 32 and (mask >> k) & 1 == 1
}

pub proof fn with_bit_if(mask: u32, bit: Int, is_set: Bool) {
  require 0 <= bit < 32
  claim every k in 0..32 {
    has(mask | if is_set { u32(1) << bit } else { 0 }, k) == (has(mask, k) or (is_set and k == bit))
  }
}
