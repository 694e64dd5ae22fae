// One end's record of one elevator's day.

part of tickets

// How far a ledger's first window reaches below its first ticket, for those that were overtaken.
const blocks_before_first = 8

// The window follows the tickets to a block that has got this many.
const busy_block_tickets = 8

// Tickets outside the window are summed this many at a time, side by side.
const batch_size = 32

// A list of runs starts with room for this many, so that it seldom has to grow.
const usual_runs = 32

// Keeps the tickets as well as their running sums, so that it can notice a repeated one, and sum up
// any range that a split asks for.
//
// Tickets are far quicker to sum a run at a time than one by one. So those in the window only join
// the running sums when it moves on, and until then each summary adds them to a copy.
pub type Ledger { capacity: Capacity, window: Window, settled: Box<Settled>? }

// The tickets outside the window, and the running sums of all but those that are pending. No block
// is empty.
type Settled { blocks: SortedMap<Int, u64>, running: Summary, pending: List<Ticket> = [] }

pub fn Ledger.new(capacity: Capacity) -> Ledger {
  Ledger { capacity, window: Window.unplaced(), settled: none }
}

// Records a ticket. Returns false, and changes nothing, if it was already there.
pub inline fn Ledger.record(edit self, ticket: Ticket) -> Bool {
  if not @window.is_in_front(ticket) { return @record_elsewhere(ticket) }
  @window.add_in_front(ticket)
}

// As a `simd` function it stays out of line, which keeps the caller's loop small.
simd fn Ledger.record_elsewhere(edit self, ticket: Ticket) -> Bool {
  block = block_of(ticket)
  if not @window.is_placed() { @window.move_to(max(block - blocks_before_first, 0)) }
  if @window.covers(ticket) { return @window.add(ticket) }

  if @settled is none {
    @settled = Box.of(Settled { blocks: SortedMap.new(), running: Summary.new(@capacity) })
  }

  edit settled = @settled else panic("it was just made")
  edit bits = settled.blocks.get_or_insert(block, 0)
  if bits & bit_of(ticket) != 0 { return false }
  bits |= bit_of(ticket)
  is_busy = bits.count_ones() == busy_block_tickets
  settled.pending.push(ticket)
  if settled.pending.size == batch_size {
    settled.running.add_all(settled.pending)
    settled.pending.clear()
  }

  if is_busy and settled.leaves_room(@window, block + 1) {
    settled.take_in(@window)
    @window.move_to(block + 1)
  }

  true
}

// Whether the window could start at the block, and not cover any ticket that's been recorded.
fn Settled.leaves_room(self, window: Window, block: Int) -> Bool {
  (block - window.first_block).abs() >= window_blocks
    and not @blocks.iter().at_least(block).less_than(block + window_blocks).any((_, _) => true)
}

fn Settled.take_in(edit self, window: Window) {
  var runs = List<Run>()
  for nth in 0..window_blocks {
    block = window.first_block + nth
    bits = window.bits(nth)
    if bits != 0 { _ = @blocks.put(block, bits) }
    push_block(edit runs, block, bits, all_tickets)
  }

  @running.add_runs(runs)
}

pub fn Ledger.has(self, ticket: Ticket) -> Bool {
  if @window.covers(ticket) { return @window.has(ticket) }
  settled = @settled else return false
  (settled.blocks.get(block_of(ticket)) else 0) & bit_of(ticket) != 0
}

// The summary of all the tickets takes a pass over the window's. Any other takes a pass over the
// range's.
pub fn Ledger.summary(self, range: TicketRange = all_tickets) -> Summary {
  if range == all_tickets and @settled is some(settled) {
    var whole = copy settled.running, latest = List<Run>()
    @window.push_runs(edit latest, range)
    whole.add_runs(latest)
    whole.add_all(settled.pending)
    return whole
  }

  var summary = Summary.new(@capacity, range)
  summary.add_runs(@runs(range))
  summary
}

// Returns the tickets in the range as the fewest runs, in rising order.
fn Ledger.runs(self, range: TicketRange) -> List<Run> {
  var runs = List<Run>()
  runs.reserve(usual_runs)
  if @settled is some(settled) {
    blocks = settled.blocks.iter().at_least(block_of(range.first)).at_most(block_of(range.last))
    for (block, bits) in blocks.less_than(@window.first_block).pairs() {
      push_block(edit runs, block, bits, range)
    }

    @window.push_runs(edit runs, range)
    for (block, bits) in blocks.at_least(@window.first_block).pairs() {
      push_block(edit runs, block, bits, range)
    }
  } else {
    @window.push_runs(edit runs, range)
  }

  runs
}
