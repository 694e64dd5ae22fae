// The stretch of numbers where a ledger expects its next tickets.

part of tickets

const window_blocks = 64
const window_size = window_blocks * block_size

// It has a whole byte for each number, since setting a bit has to wait for the one before it.
type Window { start: WindowStart, flags: [u8; window_size] }

// A multiple of block_size. It's negative for a window that covers no ticket.
type WindowStart = Int where -window_size <= it <= max_ticket + block_size

fn Window.nowhere() -> Window { Window { start: -window_size, flags: [0; window_size] } }

fn Window.is_nowhere(self) -> Bool { @start < 0 }

fn Window.first_block(self) -> Int { @start / block_size }

// Forgets its tickets, and starts again at a block.
fn Window.move_to(edit self, block: Int) {
  if not @is_nowhere() { @flags.fill(0) }
  @start = block * block_size
}

inline fn Window.covers(self, ticket: Ticket) -> Bool { 0 <= ticket - @start < window_size }

inline fn Window.has(self, ticket: Ticket) -> Bool {
  require @covers(ticket)

  @flags[ticket - @start] != 0
}

// Returns false if the ticket was already there.
inline fn Window.add(edit self, ticket: Ticket) -> Bool {
  require @covers(ticket)

  is_new = not @has(ticket)
  @flags[ticket - @start] = 1
  is_new
}

// Returns the bits of one of its blocks, counting from its first.
inline fn Window.bits(self, nth: Size) -> u64 {
  require nth < window_blocks

  masks.bitmask_x64(k => @flags[nth * block_size + k] != 0)
}

// Adds its tickets in the range to runs that are all below it.
simd fn Window.push_runs(self, edit runs: List<Run>, range: TicketRange) {
  first = @first_block()
  for nth in max(block_of(range.first) - first, 0)..min(
    block_of(range.last) + 1 - first,
    window_blocks,
  ) {
    push_block(edit runs, first + nth, @bits(nth), range)
  }
}
