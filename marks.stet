// One mark bit for each cell, and the addresses that the marked cells will slide down to.

pub type Marks { words: List<u64> }

// A marked cell's new address is the number of marked cells below it. This counts them in constant
// time, so the cells need no forwarding pointers, and the heap is compacted in one pass.
pub type Forwarding {
  words: List<u64>,

  // For each word, the number of marks in the words before it.
  counts: List<Size>,

  // Every cell below this is marked, and so stays where it is.
  pub readonly first_gap: Size,
}

fn bit_of(address: Int) -> u64 { u64(1) << (address & 63) }

// There's a bit for the address just past the last cell too, since a boundary can be there.
pub fn Marks.new(cell_count: Size) -> Marks { Marks { words: List.filled(cell_count / 64 + 1, 0) } }

pub fn Marks.has(self, address: Int) -> Bool { (@words[address >> 6] & bit_of(address)) != 0 }

pub fn Marks.add(edit self, address: Int) { @words[address >> 6] |= bit_of(address) }

// Marks the cells from `first` to `last`, including both.
pub fn Marks.add_range(edit self, first: Int, last: Int) {
  var mask = ~(bit_of(first) - 1)
  for index in (first >> 6)..(last >> 6) {
    @words[index] |= mask
    mask = u64.max_value()
  }

  @words[last >> 6] |= mask & (u64.max_value() >> (63 - (last & 63)))
}

pub fn Marks.into_forwarding(take self) -> Forwarding {
  var counts = List<Size>(), total: Size = 0
  counts.reserve_exact(@words.size)
  for word in @words {
    counts.push(total)
    total += word.count_ones()
  }

  index = @words.find_where(word => word != u64.max_value()) else panic("the last bit is spare")
  first_gap = index * 64 + (~@words[index]).trailing_zeros()
  Forwarding { words: take @words, counts, first_gap }
}

// The number of marked cells below an address.
pub fn Forwarding.new_address(self, address: Int) -> Size {
  @counts[address >> 6] + (@words[address >> 6] & (bit_of(address) - 1)).count_ones()
}

// Visits the marked cells above the first gap, which are the ones that move, from the lowest up.
pub inline fn Forwarding.each_moving(self, visit: fn(Int)) {
  var mask = ~(bit_of(@first_gap) - 1)
  for index in (@first_gap >> 6)..@words.size {
    var left = @words[index] & mask
    mask = u64.max_value()
    while left != 0 {
      visit(index * 64 + left.trailing_zeros())
      left &= left - 1
    }
  }
}
