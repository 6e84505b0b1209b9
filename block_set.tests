import random

test "the set agrees with a list, in a tree of any height" (seed: Int) {
  count = each(1, 63, 64, 65, 4095, 4096, 4097, 300_000)
  var blocks = BlockSet.new(count), members = List<Size>(), rng = random.new(seed)
  for _ in 0..100 {
    block = if rng.below(2) == 0 { rng.below(count) } else { rng.choice(members) else count - 1 }
    if rng.below(2) == 0 {
      is_added = rng.below(4) > 0
      blocks.add_if(block, is_added)
      if is_added { members.push_unique(block) }
    } else {
      blocks.remove(block)
      members.retain(member => member != block)
    }

    expect blocks.is_empty() == members.is_empty()
    for from in [0, block, rng.below(count)] {
      near = members.filter(member => member / 64 == from / 64)
      pool = if near.is_empty() { members } else { near }
      expected = pool.filter(member => member < from).max() else pool.max()
      expect blocks.next(from) == expected
    }
  }
}
