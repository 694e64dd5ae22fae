// Sets of tickets as blocks of bits, and as runs of consecutive numbers.

part of tickets

// Block b has a bit for each number from b * block_size on.
const block_size = 64

// The window can start one past the last ticket's block.
const max_block = max_ticket / block_size + 1

spec fn block_has(block: Int, bits: u64, number: Int) -> Bool {
  has_bit(bits, number - block * block_size)
}

// Whether the runs are in rising order, and all below the limit.
spec fn rise_below(runs: [Run], limit: Int) -> Bool {
  is_rising(members(runs)) and every number in members(runs) { number < limit }
}

fn block_of(ticket: Ticket) -> Int { ticket / block_size }

fn bit_of(ticket: Ticket) -> u64 { u64(1) << (ticket % block_size) }

// Adds those of a block's tickets that are in the range. They must be above all that are there.
inline fn push_block(edit runs: List<Run>, block: Int, bits: u64, range: TicketRange) {
  require -window_blocks <= block <= max_block + window_blocks

  proved require rise_below(runs, block * block_size)
  claim terminates
  claim rise_below(runs, (block + 1) * block_size)
  claim every ticket: Ticket {
    members(runs).has(ticket)
      == (members(old runs).has(ticket) or range.has(ticket) and block_has(block, bits, ticket))
  }

  start = block * block_size
  var rest = bits
  spec var done = 0
  while rest != 0 {
    invariant 0 <= done <= block_size and rise_below(runs, start + done)
    invariant every k in 0..block_size { has_bit(rest, k) == (k >= done and has_bit(bits, k)) }
    invariant every ticket: Ticket {
      members(runs).has(ticket)
        == (members(old runs).has(ticket)
          or range.has(ticket) and ticket < start + done and block_has(block, bits, ticket))
    }

    decreases rest

    // Adding the lowest bit carries through its run, which clears the run and marks its end.
    carried = rest +% (u64(1) << rest.trailing_zeros())
    proof lowest_run(rest, carried)
    first = max(start + rest.trailing_zeros(), range.first)
    last = min(start + carried.trailing_zeros() - 1, range.last)
    spec before = members(runs)
    if first <= last { push_run(edit runs, Run { first, last }) }
    prove every ticket: Ticket {
      members(runs).has(ticket) == (before.has(ticket) or first <= ticket <= last)
    } by {
      if first <= ticket <= last { prove members(runs)[before.size + ticket - first] == ticket }
    }

    rest &= carried
    spec done = carried.trailing_zeros()
  }
}

// Adds a run at the end, and joins it to the one before if they touch.
inline fn push_run(edit runs: List<Run>, run: Run) {
  claim members(runs) == members(old runs) + range_list(run.first, run.last + 1)

  if runs.last() is some(before) and before.last + 1 == run.first {
    runs[runs.size - 1] = Run { first: before.first, last: run.last }
  } else {
    runs.push(run)
  }
}

// Returns the lowest and highest tickets of runs that are in rising order.
inline fn span_of(runs: [Run]) -> TicketRange? {
  proved require is_rising(members(runs))
  claim is_widened(result, none, members(runs))

  TicketRange { first: (try runs.first()).first, last: (try runs.last()).last }
}

// Returns how many tickets there are in runs that are in rising order.
inline fn count_in(runs: [Run]) -> Int {
  proved require is_rising(members(runs))
  claim result == members(runs).size and result <= max_ticket + 1

  proof run_sums.size_of_runs(runs)
  proof pigeonhole_in_range(members(runs), ticket => ticket, 0, max_ticket + 1)
  runs.sum(run => run.size())
}
