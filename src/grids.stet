// Facts about items that are stored row by row, for the proofs that an index is in range.

pub proof fn index_is_inside(row: Int, column: Int, rows: Int, stride: Int) {
  require 0 <= row < rows, 0 <= column < stride
  claim 0 <= row * stride + column < rows * stride
}

pub proof fn steps_by_rows(start: Int, rows: Int, stride: Int) {
  require stride > 0, start >= 0, rows >= 0, start % stride == 0
  claim (start + rows * stride) % stride == 0
}

// In a ring of whole rows, the start of a row wraps around to the start of another.
pub proof fn wraps_by_rows(start: Int, size: Int, stride: Int) {
  require stride > 0, start >= 0, size > 0, start % stride == 0, size % stride == 0
  claim start % size % stride == 0
}
