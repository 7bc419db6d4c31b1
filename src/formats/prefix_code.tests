test "short and long codes are decoded, and an unused one is damage" {
  // The codes are 0, 100, 101 and 1100 0000 0000.
  code = PrefixCode([1, 0, 2, 0, 0, 0, 0, 0, 0, 0, 0, 1, 0, 0, 0, 0], [7, 8, 9, 287])
  expect code.decode(0x7fff) == (7, 1)
  expect code.decode(0x9fff) == (8, 3)
  expect code.decode(0xa000) == (9, 3)
  expect code.decode(0xc00f) == (287, 12)
  expect code.decode(0xc010) fails :damaged
}

test "there can't be more codes than their bits allow" {
  expect PrefixCode([1, 3, 0, 0, 0, 0, 0, 0, 0, 0, 0, 0, 0, 0, 0, 0], [1, 2, 3, 4]) fails :damaged
}
