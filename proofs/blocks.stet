// Facts about blocks of bits, and about lists of runs.

part of tickets

proof fn lowest_run(bits: u64, carried: u64) {
  require bits != 0, carried == bits +% (u64(1) << bits.trailing_zeros())

  spec (low, high) = (bits.trailing_zeros(), carried.trailing_zeros())
  claim low < high and (bits & carried) < bits and has_bit(bits, low) by bits
  claim every k in 0..64 {
    (k >= high or has_bit(bits, k) == (k >= low))
      and has_bit(bits & carried, k) == (k >= high and has_bit(bits, k))
  } by bits
}

proof fn setting_a_bit(bits: u64, at: Int) {
  require 0 <= at < 64
  claim (bits & (u64(1) << at) != 0) == has_bit(bits, at) by bits
  claim every k in 0..64 {
    has_bit(bits | (u64(1) << at), k) == (k == at or has_bit(bits, k))
  } by bits
}
