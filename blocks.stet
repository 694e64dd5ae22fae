// Sets of tickets as blocks of bits, and as runs of consecutive numbers.

part of tickets

// Block b has a bit for each number from b * block_size on.
const block_size = 64

fn block_of(ticket: Ticket) -> Int { ticket / block_size }

fn bit_of(ticket: Ticket) -> u64 { u64(1) << (ticket % block_size) }

// Adds those of a block's tickets that are in the range. They must be above all that are there.
inline fn push_block(edit runs: List<Run>, block: Int, bits: u64, range: TicketRange) {
  start = block * block_size
  var rest = bits
  while rest != 0 {
    // Adding the lowest bit carries through its run, which clears the run and marks its end.
    carried = rest +% (u64(1) << rest.trailing_zeros())
    first = max(start + rest.trailing_zeros(), range.first)
    last = min(start + carried.trailing_zeros() - 1, range.last)
    if first <= last { push_run(edit runs, Run { first, last }) }
    rest &= carried
  }
}

// Adds a run at the end, and joins it to the one before if they touch.
inline fn push_run(edit runs: List<Run>, run: Run) {
  if runs.last() is some(before) and before.last + 1 == run.first {
    runs[runs.size - 1] = Run { first: before.first, last: run.last }
  } else {
    runs.push(run)
  }
}

// Returns the lowest and highest tickets of runs that are in rising order.
inline fn span_of(runs: [Run]) -> TicketRange? {
  TicketRange { first: (try runs.first()).first, last: (try runs.last()).last }
}
