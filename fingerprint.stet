// The sum of hashes that confirms an answer.

part of tickets

// This is SplitMix64's output function. Both ends have to use the same one.
inline fn hash(ticket: u64) -> u64 {
  var mixed = ticket +% 0x9e37_79b9_7f4a_7c15
  mixed = (mixed ^ (mixed >> 30)) *% 0xbf58_476d_1ce4_e5b9
  mixed = (mixed ^ (mixed >> 27)) *% 0x94d0_49bb_1331_11eb
  mixed ^ (mixed >> 31)
}

fn fingerprint_of(runs: [Run]) -> u64 {
  var total = u64(0)
  for run in runs {
    for ticket in run.first..=run.last { total = total +% hash(u64(ticket)) }
  }

  total
}
