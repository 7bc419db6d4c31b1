// Facts about counting bits, which show that a rough count is never above the exact one.
import masks
import ./signatures { Signature, distance }

// Bits that two words have in the same place count only once.
pub proof fn merged(a: u32, b: u32) {
  claim (a | b).count_ones() <= a.count_ones() + b.count_ones()
}

// Two pairs of words differ in at least as many bits as their exclusive ors do.
pub proof fn folded(a: u32, b: u32, other_a: u32, other_b: u32) {
  claim ((a ^ b) ^ (other_a ^ other_b)).count_ones()
    <= (a ^ other_a).count_ones() + (b ^ other_b).count_ones()
}

// Words can be compared two at a time.
pub proof fn side_by_side(low: u32, high: u32, other_low: u32, other_high: u32) {
  claim ((u64(low) | (u64(high) << 32)) ^ (u64(other_low) | (u64(other_high) << 32))).count_ones()
    == (low ^ other_low).count_ones() + (high ^ other_high).count_ones()
}

// A loop that clears a mask's bits one at a time goes round once for each.
pub proof fn one_cleared(mask: u64) {
  claim masks.clear_first_set_bit(mask).count_ones() == max(mask.count_ones() - 1, 0)
  claim (mask.count_ones() == 0) == (mask == 0)
}

// Going by way of a third signature is never shorter.
pub proof fn triangle(a: Signature, via: Signature, b: Signature) {
  claim distance(a, b) <= distance(a, via) + distance(via, b)

  prove every word in 0..8 {
    (a[word] ^ b[word]).count_ones()
      <= (a[word] ^ via[word]).count_ones() + (via[word] ^ b[word]).count_ones()
  }
}
