// The sum of hashes that confirms an answer.

part of tickets

const hash_offset: u64 = 0x9e37_79b9_7f4a_7c15
const first_shift = 30
const first_factor: u64 = 0xbf58_476d_1ce4_e5b9

// How many tickets are hashed side by side.
const hash_lanes = 16

// This is SplitMix64's output function. Both ends have to use the same one.
inline fn hash(ticket: Ticket) -> u64 {
  seed = u64(ticket) + hash_offset
  finish_hash((seed ^ (seed >> first_shift)) *% first_factor)
}

inline fn finish_hash(started: u64) -> u64 {
  mixed = (started ^ (started >> 27)) *% 0x94d0_49bb_1331_11eb
  mixed ^ (mixed >> 31)
}

simd fn fingerprint_of(runs: [Run]) -> u64 {
  var total = u64(0)
  for run in runs {
    if run.size() < hash_lanes / 2 {
      for ticket in run.first..=run.last { total = total +% hash(ticket) }
      continue
    }

    var start = u64(run.first) + hash_offset
    end = u64(run.last) + hash_offset + 1
    while start < end {
      stop = min(end, (start | ((1 << first_shift) - 1)) + 1)
      total = total +% hash_seeds(start, stop)
      start = stop
    }
  }

  total
}

// Adds up the hashes of seeds that agree in their bits from `first_shift` up, so that the first
// step flips the same bits of each. Then the first product is a part for the group plus a part for
// the lane, and needs no vector multiplication.
inline fn hash_seeds(start: u64, end: u64) -> u64 {
  require start < end

  flips = start >> first_shift
  var lane_parts = [u64(0); hash_lanes], totals = [u64(0); hash_lanes]
  for k in 0..hash_lanes {
    lane_parts[k] = (u64(k) ^ (flips % hash_lanes)) *% first_factor
  }

  group_flips = flips.round_down(hash_lanes)
  var group = start.round_down(hash_lanes)
  while group < end {
    group_part = (group ^ group_flips) *% first_factor
    if start <= group and end - group >= hash_lanes {
      for k in 0..hash_lanes {
        totals[k] = totals[k] +% finish_hash(group_part +% lane_parts[k])
      }
    } else {
      for k in 0..hash_lanes {
        hashed = finish_hash(group_part +% lane_parts[k])
        totals[k] = totals[k] +% (if start <= (group | u64(k)) < end { hashed } else { 0 })
      }
    }

    group += hash_lanes
  }

  var total = u64(0)
  for k in 0..hash_lanes { total = total +% totals[k] }
  total
}
