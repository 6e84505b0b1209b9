test "a far pointer's offset is never taken for a near one's, in either width" {
  base = each(0, 64, (1 << 27) - 64, 1 << 28, 1 << 40)
  address = each(0, 5, 63, 64, (1 << 27) - 1, 1 << 27, (1 << 28) + 5, (1 << 40) + 5)
  pointer = Cell.compound(address, 3)
  offset = pointer.offset_from(base)
  if 0 <= address - base < 1 << 27 {
    expect Int(offset) == Int(Cell.compound(address - base, 3))
  } else {
    expect offset >= 1 << 31 and offset & 15 == 6
  }

  if max(address, base) < max_narrow_size {
    expect Narrow.holding(pointer).offset_from(base) == offset
  }
}
