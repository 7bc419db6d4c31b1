// Facts about items that are stored row by row, for the proofs that an index is in range.

pub proof fn index_is_inside(row: Int, column: Int, rows: Int, stride: Int) {
  require 0 <= row < rows, 0 <= column < stride
  claim 0 <= row * stride + column < rows * stride
}
