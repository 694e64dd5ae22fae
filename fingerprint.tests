fn plain_fingerprint(runs: [Run]) -> u64 {
  var total = u64(0)
  for ticket in run_sums.numbers_in(runs) {
    var mixed = u64(ticket) +% 0x9e37_79b9_7f4a_7c15
    mixed = (mixed ^ (mixed >> 30)) *% 0xbf58_476d_1ce4_e5b9
    mixed = (mixed ^ (mixed >> 27)) *% 0x94d0_49bb_1331_11eb
    total = total +% (mixed ^ (mixed >> 31))
  }

  total
}

test "runs have the plain fingerprint" (starts: List<Ticket>, extra: u8) {
  runs = starts.map(first => Run { first, last: min(first + Int(extra), max_ticket) })
  expect fingerprint_of(runs) == plain_fingerprint(runs)
}

test "a run has the plain fingerprint where its seeds carry into the shifted bits" {
  carry = Int((1 << 40) - hash_offset % (1 << 30))
  for first in carry - 20..=carry + 1 {
    for last in first..carry + 20 {
      expect fingerprint_of([Run { first, last }]) == plain_fingerprint([Run { first, last }])
    }
  }
}
