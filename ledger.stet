// One end's record of one elevator's day.

part of tickets

// How far a ledger's first window reaches below its first ticket, for those that were overtaken.
const blocks_before_first = 8

// The window follows the tickets to a block that has got this many.
const busy_block_tickets = 8

// Tickets outside the window are summed this many at a time, side by side.
const batch_size = 32

// A list of runs starts with room for this many, so that it seldom has to grow.
const usual_runs = 32

// Keeps the tickets as well as their running sums, so that it can notice a repeated one, and sum up
// any range that a split asks for. It's only in memory, so the caller has to store the tickets, and
// record them all again after a restart.
//
// Tickets are far quicker to sum a run at a time than one by one. So those in the window only join
// the running sums when it moves on, and until then each summary adds them to a copy.
pub type Ledger { capacity: Capacity, window: Window, settled: Box<Settled>? }
  claim if @settled is some(settled) {
    @window.first_block >= 0
      and settled.running.sums.size == @capacity
      and settled.is_clear_of(@window.first_block)
  }

// The tickets outside the window, and the running sums of all but those that are pending.
type Settled {
  blocks: SortedMap<Int, u64>,
  running: Summary,
  pending: List<Ticket> = [],
  summed: ProofOnly<List<Int>> = proof_only([]),
}
  claim @blocks.is_valid()
  claim @running.range == all_tickets and @running.is_of(@summed) and @running.search_number is none
  claim evaluation.is_distinct(@summed + @pending)
  claim every ticket: Ticket {
    (@summed + @pending).has(ticket) == map_holds(@blocks, ticket)
  }

spec fn map_holds(blocks: SortedMap<Int, u64>, ticket: Ticket) -> Bool {
  has_bit(blocks.get(ticket / block_size) else 0, ticket % block_size)
}

// Whether none of its tickets would be in a window that started at the block.
spec fn Settled.is_clear_of(self, block: Int) -> Bool {
  every ticket: Ticket {
    not (0 <= ticket / block_size - block < window_blocks and map_holds(@blocks, ticket))
  }
}

// Whether the number has been recorded.
pub spec fn Ledger.holds(self, number: Int) -> Bool {
  0 <= number <= max_ticket
    and (@window.holds(number)
      or @settled is some(settled) and map_holds(settled.blocks, Ticket(number)))
}

// Its tickets in the range, once each.
pub spec fn Ledger.tickets_in(self, range: TicketRange) -> [Int] {
  opaque

  claim is_rising(result)
  claim every number in result { range.first <= number <= range.last and @holds(number) }
  claim every number in range.first..range.last + 1 {
    if @holds(number) { result.has(number) }
  } by {
    prove range_list(range.first, range.last + 1)[number - range.first] == number
  }

  range_list(range.first, range.last + 1).filter(number => @holds(number))
}

pub fn Ledger.new(capacity: Capacity) -> Ledger {
  claim result.capacity == capacity and every ticket: Ticket { not result.holds(ticket) }

  Ledger { capacity, window: Window.unplaced(), settled: none }
}

// Records a ticket. Returns false, and changes nothing, if it was already there.
pub inline fn Ledger.record(edit self, ticket: Ticket) -> Bool {
  claim result == not (old self).holds(ticket) and @capacity == old @capacity
  claim every other: Ticket {
    @holds(other) == (other == ticket or (old self).holds(other))
  }

  if not @window.is_in_front(ticket) { return @record_elsewhere(ticket) }
  @window.add_in_front(ticket)
}

// As a `simd` function it stays out of line, which keeps the caller's loop small.
simd fn Ledger.record_elsewhere(edit self, ticket: Ticket) -> Bool {
  claim result == not (old self).holds(ticket) and @capacity == old @capacity
  claim every other: Ticket {
    @holds(other) == (other == ticket or (old self).holds(other))
  }

  block = block_of(ticket)
  if not @window.is_placed() { @window.move_to(max(block - blocks_before_first, 0)) }
  if @window.covers(ticket) { return @window.add(ticket) }

  if @settled is none { @settled = Box.of(Settled.new(@capacity)) }
  edit settled = @settled else never
  in_block = settled.add(ticket) else return false
  if in_block == busy_block_tickets and settled.leaves_room(@window, block + 1) {
    settled.take_in(@window)
    @window.move_to(block + 1)
  }

  true
}

fn Settled.new(capacity: Capacity) -> Settled {
  claim result.running.sums.size == capacity
    and every ticket: Ticket { not map_holds(result.blocks, ticket) }

  Settled { blocks: SortedMap.new(), running: Summary.new(capacity) }
}

// Returns how many tickets its block now has, or none if the ticket was already there.
inline fn Settled.add(edit self, ticket: Ticket) -> Int? {
  claim (result is none) == map_holds(old @blocks, ticket)
    and @running.sums.size == old @running.sums.size
  claim every other: Ticket {
    map_holds(@blocks, other) == (other == ticket or map_holds(old @blocks, other))
  }

  in_block = try mark(edit @blocks, ticket)
  @pending.push(ticket)
  if @pending.size == batch_size {
    @running.add_all(@pending)
    prove those_in(all_tickets, @pending) == @pending
    proof summary_grows(@running, old @running, @summed, @pending)
    @summed = proof_only(@summed + @pending)
    @pending.clear()
  }

  in_block
}

inline fn mark(edit blocks: SortedMap<Int, u64>, ticket: Ticket) -> Int? {
  proved require blocks.is_valid()
  claim blocks.is_valid() and (result is none) == map_holds(old blocks, ticket)
  claim every other: Ticket {
    map_holds(blocks, other) == (other == ticket or map_holds(old blocks, other))
  }

  edit bits = blocks.get_or_insert(block_of(ticket), 0)
  proof setting_a_bit(bits, ticket % block_size)
  if bits & bit_of(ticket) != 0 { return none }
  bits |= bit_of(ticket)
  bits.count_ones()
}

// Whether the window could start at the block, and not cover any ticket that's been recorded.
fn Settled.leaves_room(self, window: Window, block: BlockNumber) -> Bool {
  claim if result {
    @is_clear_of(block) and (block - window.first_block).abs() >= window_blocks
  }

  (block - window.first_block).abs() >= window_blocks
    and not @blocks.iter().at_least(block).less_than(block + window_blocks).any((_, _) => true)
}

fn Settled.take_in(edit self, window: Window) {
  proved require @is_clear_of(window.first_block)
  claim @running.sums.size == old @running.sums.size
  claim every ticket: Ticket {
    map_holds(@blocks, ticket) == (map_holds(old @blocks, ticket) or window.holds(ticket))
  }

  var runs = List<Run>()
  window.push_runs(edit runs, all_tickets)
  store_blocks(edit @blocks, window)
  proof count_is_bounded(@running, @summed, @pending)
  @running.add_runs(runs)
  proof summary_grows(@running, old @running, @summed, members(runs))
  proof still_distinct(@summed, members(runs), @pending)
  @summed = proof_only(@summed + members(runs))
}

fn store_blocks(edit blocks: SortedMap<Int, u64>, window: Window) {
  proved require blocks.is_valid()
  proved require every ticket: Ticket { not (window.covers(ticket) and map_holds(blocks, ticket)) }
  claim blocks.is_valid()
  claim every ticket: Ticket {
    map_holds(blocks, ticket) == (map_holds(old blocks, ticket) or window.holds(ticket))
  }

  proof zero_has_no_bits()
  for nth in 0..window_blocks {
    invariant blocks.is_valid()
    invariant every ticket: Ticket {
      map_holds(blocks, ticket)
        == (map_holds(old blocks, ticket)
          or window.holds(ticket) and block_of(ticket) < window.first_block + nth)
    }

    bits = window.bits(nth)
    if bits != 0 { _ = blocks.put(window.first_block + nth, bits) }
  }
}

pub fn Ledger.has(self, ticket: Ticket) -> Bool {
  claim result == @holds(ticket)

  if @window.covers(ticket) { return @window.has(ticket) }
  settled = @settled else return false
  bits = settled.blocks.get(block_of(ticket)) else 0
  bits & bit_of(ticket) != 0
}

// The summary of all the tickets takes a pass over the window's. Any other takes a pass over the
// range's.
pub fn Ledger.summary(self, range: TicketRange = all_tickets) -> Summary {
  claim result.range == range and result.sums.size == @capacity and result.is_of(@tickets_in(range))
  claim result.search_number is none

  if range == all_tickets and @settled is some(settled) {
    var whole = copy settled.running, latest = List<Run>()
    @window.push_runs(edit latest, range)
    proof count_is_bounded(whole, settled.summed, settled.pending)
    whole.add_runs(latest)
    proof summary_grows(whole, settled.running, settled.summed, members(latest))
    spec earlier = whole
    whole.add_all(settled.pending)
    proof {
      prove those_in(all_tickets, settled.pending) == settled.pending
      summary_grows(whole, earlier, settled.summed + members(latest), settled.pending)
      still_distinct(settled.summed, members(latest), settled.pending)
      summary_of_same_set(
        whole,
        settled.summed + members(latest) + settled.pending,
        @tickets_in(range),
      )
    }

    return whole
  }

  var summary = Summary.new(@capacity, range)
  summary.add_runs(@runs(range))
  summary
}

// Returns the tickets in the range as the fewest runs, in rising order.
fn Ledger.runs(self, range: TicketRange) -> List<Run> {
  claim members(result) == @tickets_in(range)

  var runs = List<Run>()
  runs.reserve(usual_runs)
  if @settled is some(settled) {
    push_blocks(edit runs, settled.blocks, 0, @window.first_block, range)
    @window.push_runs(edit runs, range)
    push_blocks(
      edit runs,
      settled.blocks,
      @window.first_block + window_blocks,
      max_block + window_blocks,
      range,
    )
  } else {
    @window.push_runs(edit runs, range)
  }

  prove every ticket: Ticket {
    members(runs).has(ticket) == (range.has(ticket) and @holds(ticket))
  }

  proof same_rising_lists(members(runs), @tickets_in(range))
  runs
}

// Adds the range's tickets in the blocks from `start` up to `end`, to runs that are all below them.
fn push_blocks(
  edit runs: List<Run>,
  blocks: SortedMap<Int, u64>,
  start: Int,
  end: Int,
  range: TicketRange,
) {
  proved require blocks.is_valid() and start <= end and rise_below(runs, start * block_size)
  claim rise_below(runs, end * block_size)
  claim every ticket: Ticket {
    members(runs).has(ticket)
      == (members(old runs).has(ticket)
        or range.has(ticket) and start <= block_of(ticket) < end and map_holds(blocks, ticket))
  }

  (low, high) = (max(start, block_of(range.first)), min(end, block_of(range.last) + 1))
  within = blocks.iter().at_least(low).less_than(high)
  spec all = within.entries()
  prove every entry in all {
    low <= entry.key < high and blocks.get(entry.key) == entry.value
  }

  prove every ticket: Ticket {
    if low <= block_of(ticket) < high and map_holds(blocks, ticket) {
      any entry in all { entry.key == block_of(ticket) }
    }
  }

  spec var done = 0
  spec var next = start
  for entry in within {
    invariant 0 <= done <= all.size
      and _rest.is_valid()
      and not _rest.is_reversed()
      and identical(_rest.entries(), all[done..])
    invariant start <= next <= end and every i in 0..all.size { (all[i].key < next) == (i < done) }
    invariant rise_below(runs, next * block_size)
    invariant every ticket: Ticket {
      members(runs).has(ticket)
        == (members(old runs).has(ticket)
          or range.has(ticket) and start <= block_of(ticket) < next and map_holds(blocks, ticket))
    }

    push_block(edit runs, entry.key, entry.value, range)
    spec done += 1
    spec next = entry.key + 1
  }
}
