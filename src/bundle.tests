test "pack moves the chosen lanes to the front, and unpack moves them back" (chosen: u16) {
  values = row(k => F32(k + 1))
  kept = values[..].filter(value => (chosen >> (Int(value) - 1)) & 1 != 0)
  packed = pack(values, chosen)
  expect packed[..kept.size] == kept
  expect unpack(packed, chosen) == choose(chosen, values, [0; lanes])
}
