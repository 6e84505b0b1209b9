// A set of addresses that takes at most about a bit for each cell of the heap. It has bits only for
// the pages that hold a member, so its time doesn't depend on the heap's size.

import bitset { BitSet }

const page_size = 4096

pub type AddressSet { pages: Map<Size, BitSet> = Map() }

pub fn AddressSet.new() -> AddressSet {
  claim every address: Size { not result.has(address) }

  AddressSet {}
}

pub inline fn AddressSet.has(self, address: Size) -> Bool {
  @pages.get(address / page_size) is some(page) and page.has(address % page_size)
}

// Returns whether the address is new.
pub inline fn AddressSet.add(edit self, address: Size) -> ignorable Bool {
  claim result == not (old self).has(address)
  claim every other: Size { @has(other) == (other == address or (old self).has(other)) }

  @pages.get_or_insert(address / page_size, BitSet.new()).add(address % page_size)
}

pub inline fn AddressSet.remove(edit self, address: Size) {
  claim every other: Size { @has(other) == (other != address and (old self).has(other)) }

  if edit @pages.get(address / page_size) is some(page) { page.remove(address % page_size) }
}
