import /test/plain/dct as plain { to_frequencies, to_pixels }

test "a flat block has only its first frequency" {
  frequencies = to_frequencies([[10.0; 8]; 8])
  for i in 0..64 {
    expect frequencies[i / 8][i % 8].is_near(if i == 0 { 80.0 } else { 0.0 }, 0.001)
  }
}

test "the two transforms undo each other" (values: [i8; 64]) {
  var pixels: Matrix = [[0.0; 8]; 8]
  for i, value in values { pixels[i / 8][i % 8] = F32(value) }

  back = to_pixels(to_frequencies(pixels))
  for i, value in values { expect back[i / 8][i % 8].is_near(F32(value), 0.001) }
}

test "the zigzag visits every place, a diagonal at a time" {
  expect zigzag.sorted() == List.filled_by(64, i => u8(i))
  expect zigzag.map(at => at / 8 + at % 8).is_sorted()
}

test "a line's frequencies are the plain version's" (values: [i8; 64]) {
  var pixels: Matrix = [[0.0; 8]; 8], across: Line = [[0.0; lanes]; 8]
  for i, value in values {
    (pixels[i / 8][i % 8], across[i % 8][i / 8]) = (F32(value), F32(value))
  }

  var down: Line = [[0.0; lanes]; 8]
  for i in 0..64 {
    down[i / 8][i % 8] = line_to_frequencies(across)[i % 8][i / 8]
  }

  for y, row in line_to_frequencies(down) { expect row[..8] == to_frequencies(pixels)[y] }
}
