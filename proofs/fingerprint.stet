// Why hashing a run in lanes gives the plain sum of hashes.

part of tickets

spec fn seed_sum(start: Int, end: Int) -> Int {
  decreases end - start

  if end <= start { 0 } else { seed_sum(start, end - 1) + seed_hash(end - 1) }
}

proof fn seeds_of_tickets(start: Int, end: Int) {
  decreases end - start
  claim hash_sum(range_list(start, end)) == seed_sum(start + hash_offset, end + hash_offset)

  if start < end { seeds_of_tickets(start, end - 1) }
}

proof fn hash_in_parts(group: u64, k: Int, flips: u64) {
  require 0 <= k < hash_lanes, group % hash_lanes == 0, group / (1 << first_shift) == flips

  spec (high, low) = (group ^ (flips - flips % hash_lanes), u64(k) ^ (flips % hash_lanes))
  claim (group | u64(k)) == group + k
  claim finish_hash(u64(high) *% first_factor +% u64(low) *% first_factor) == seed_hash(group + k)

  seed = u64(group + k)
  flipping_in_parts(group, u64(k), flips)
  product_in_parts(u64(high), u64(low), seed ^ (seed >> first_shift))
}

proof fn flipping_in_parts(group: u64, k: u64, flips: u64) {
  require k < hash_lanes, group % hash_lanes == 0
  claim (u64(group + k) ^ flips)
    == (group ^ u64(flips - flips % hash_lanes)) + (k ^ (flips % hash_lanes)) by bits
}

proof fn product_in_parts(high: u64, low: u64, whole: u64) {
  require whole == high + low
  claim high *% first_factor +% low *% first_factor == whole *% first_factor
}

spec fn lane_sum(totals: [u64; hash_lanes], count: Int) -> Int {
  claim if (every k in 0..hash_lanes { totals[k] == 0 }) { result == 0 }

  if count <= 0 or count > hash_lanes { 0 } else { lane_sum(totals, count - 1) + totals[count - 1] }
}

proof fn one_more_group(
  totals: [u64; hash_lanes],
  before: [u64; hash_lanes],
  group: Int,
  start: Int,
  end: Int,
  count: Int,
) {
  require 0 <= count <= hash_lanes
  require every k in 0..hash_lanes {
    totals[k]
      == low_bits(before[k] + if start <= group + k < end { seed_hash(group + k) } else { 0 })
  }

  decreases count
  claim (
    lane_sum(totals, count) - lane_sum(before, count) - seed_sum(start, min(group + count, end))
      + seed_sum(start, min(group, end))
  ) % (1 << 64) == 0

  if count > 0 { one_more_group(totals, before, group, start, end, count - 1) }
}
