test dominates {
  11, 11  => false
  12, 12  => true
  12, 13  => false
  14, 14  => true
  14, 15  => false
  15, 16  => true
  15, 31  => true
  15, 32  => false
  50, 100 => true
}
