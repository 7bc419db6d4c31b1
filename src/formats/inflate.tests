import codec

// zlib compressed the samples here.
fn bytes_of(hex: Str) -> List<u8> { codec.from_hex(hex) else panic("not hex") }

fn stored() -> List<u8> { bytes_of("7801010400fbff726f6f6d046401be") }

fn with_own_codes() -> List<u8> {
  bytes_of(
    "78da4590bb11c030084357c900296c6c301e2845eed225fb5f2a9e3a1dfa2068c7773fd77b1ebdc0"
      + "2cb0a1a29079a1c16ca20bac49dac00a3957a165b0e87106b3adadc4ad463b740ebbd54ee7e842e9"
      + "609dbca4006b8dc609eb588d02a957e801a4746649bd00fd428f74fe"
  )
}

test "each kind of block is read" {
  expect inflate(stored(), 4) == "room".bytes
  expect inflate(bytes_of("789c2bc9cc49552841210047570719"), 19) == "tile tile tile tile".bytes

  text = List.filled_by(40, i => "{i * i % 97} tiles, ").join("")
  expect inflate(with_own_codes(), text.size) == text.bytes
}

test "long repeats are read" {
  data = bytes_of(
    "78daeddd410d004008c440ac2ee7dfc3256880df8c841a68bae040fa890000000000000000000000"
      + "0000000000000000000000000000000000006cc9cc783f3be602ad"
  )
  expected = concat(["ab", [0; 600], "abc", [0; 30_000], "ab", [0; 4]])
  expect inflate(data, expected.size) == expected
}

test "data of the wrong size, or that's cut short, is damaged" {
  expect inflate(stored(), each(3, 5)) fails :damaged

  data = with_own_codes()
  for size in 0..data.size - 4 { expect inflate(data[..size], 393) fails :damaged }
}

test "no damage makes it panic" (changes: [(u8, u8); 2]) {
  var data = with_own_codes()
  for (position, byte) in changes { data[Int(position) % data.size] = byte }
  _ = inflate(data, 393) catch _ { return }
}
