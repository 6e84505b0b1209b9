// Which variables have been bound since some point in the trail, which can move forward.
//
// Only the trail knows, and it has no index, since keeping one would slow every binding. A scan of
// it is much quicker than making a set, so the set is only made once many cells have been read.

import ./address_set { AddressSet }
import ./specs/model { is_trailed }

// Making the set costs up to about this many scans.
const max_scans = 100

pub type LaterBindings {
  pub readonly trail: [Size],
  pub readonly start: Size,

  // Only the addresses below this are asked about.
  pub readonly limit: Size,

  scans: Size = 0,
  addresses: AddressSet? = none,
}
  claim if @addresses is some(addresses) { holds_entries(addresses, @trail, @start, @limit) }

// Whether the set has just the trail's entries from `start` on, as far as `limit`, and none
// repeats.
spec fn holds_entries(addresses: AddressSet, trail: [Size], start: Int, limit: Size) -> Bool {
  (every address in 0..limit { addresses.has(address) == is_trailed(trail, start, address) })
    and every newer in 0..trail.size {
      every older in max(start, 0)..newer { trail[older] != trail[newer] or trail[older] >= limit }
    }
}

pub fn LaterBindings.new(trail: [Size], start: Size, limit: Size) -> LaterBindings {
  LaterBindings { trail, start, limit }
}

pub inline fn LaterBindings.has(edit self, address: Size) -> Bool {
  claim if address < @limit { result == is_trailed(@trail, @start, address) }
  claim @trail == old @trail and @start == old @start and @limit == old @limit

  if @addresses is some(addresses) { return addresses.has(address) }

  @scans += 1
  if @scans == max_scans { @addresses = set_of(@trail, @start, @limit) }
  @trail[@start..].has(address)
}

// Forgets the bindings before a later point.
pub fn LaterBindings.advance(edit self, start: Size) {
  require start >= @start
  claim @trail == old @trail and @start == start and @limit == old @limit

  if edit @addresses is some(addresses) {
    for at in @start..start {
      invariant holds_entries(addresses, @trail, at, @limit)

      addresses.remove(@trail[at])
    }
  }

  @start = start
}

fn set_of(trail: [Size], start: Size, limit: Size) -> AddressSet {
  claim holds_entries(result, trail, start, limit)

  var addresses = AddressSet.new()
  for at in reverse start..trail.size {
    invariant holds_entries(addresses, trail, at, limit)

    // A variable loses its entry whenever it's unbound. `advance` relies on that.
    if trail[at] < limit and not addresses.add(trail[at]) {
      panic("a variable is on the trail twice")
    }
  }

  addresses
}
