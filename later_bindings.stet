// Which of a choice's variables have been bound since it was saved.
//
// Only the trail knows, and it has no index, since keeping one would slow every binding. A scan of
// it is much quicker than making a set, so the set is only made for a choice that holds many cells.

import ./address_set { AddressSet }
import ./choice { Choice }
import ./specs/model { is_trailed }

// Making the set costs up to about this many scans.
const max_scans = 100

pub type LaterBindings {
  pub readonly trail: [Size],
  pub readonly saved: Choice,
  scans: Size = 0,
  addresses: AddressSet? = none,
}
  claim if @addresses is some(addresses) {
    every address in 0..@saved.boundary {
      addresses.has(address) == is_trailed(@trail, @saved.trail_start, address)
    }
  }

pub fn LaterBindings.new(trail: [Size], saved: Choice) -> LaterBindings {
  LaterBindings { trail, saved }
}

pub fn LaterBindings.has(edit self, address: Size) -> Bool {
  claim result == (address < @saved.boundary and is_trailed(@trail, @saved.trail_start, address))
  claim @trail == old @trail and @saved == old @saved

  boundary = @saved.boundary
  if address >= boundary { return false }
  if @addresses is some(addresses) { return addresses.has(address) }

  entries = @trail[@saved.trail_start..]
  @scans += 1
  if @scans == max_scans {
    var addresses = AddressSet.new()
    for entry in entries {
      if entry < boundary { addresses.add(entry) }
    }

    @addresses = addresses
  }

  entries.has(address)
}
