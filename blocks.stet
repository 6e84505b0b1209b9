// The collector takes the cells in blocks, so that a block's marks are one word.

import masks { Lane64, bitmask_x16 }

const block_shift = 6
pub const block_size = 1 << block_shift
pub const last_place = block_size - 1

// An address's block, and its place there. A shift and a mask are quicker than dividing an Int,
// which might be negative.
pub inline fn block_of(address: Int) -> Int { address >> block_shift }
pub inline fn place_of(address: Int) -> Int { address & last_place }

// The places of the lowest and the highest bit of a word that has some. The mask then changes
// nothing, but it saves a guard where the place is used as an index.
pub inline fn lowest_place(bits: u64) -> Int { bits.trailing_zeros() & last_place }
pub inline fn highest_place(bits: u64) -> Int { (last_place - bits.leading_zeros()) & last_place }

// A bit for each cell of a block. Four masks of 16 compile to less than one of 64 does.
pub inline fn block_mask(is_set: fn(Lane64) -> Bool) -> u64 {
  claim every k in 0..block_size { has_bit(result, k) == is_set(k) }

  u64(bitmask_x16(k => is_set(k)))
    | (u64(bitmask_x16(k => is_set(k + 16))) << 16)
    | (u64(bitmask_x16(k => is_set(k + 32))) << 32)
    | (u64(bitmask_x16(k => is_set(k + 48))) << 48)
}
