// The stretch of numbers where a ledger expects its next tickets.

part of tickets

const window_blocks = 64

// The front is the part of the window where the newest tickets are.
const front_blocks = 8
const front_size = front_blocks * block_size

// How many blocks the front keeps below the ticket that moves it, for those that were overtaken.
const blocks_behind = 1

// The front has a whole byte for each number, since setting a bit has to wait for the one before
// it. It only moves up, so the blocks below it are up to date, and those above it are empty.
type Window {
  first_block: Int,
  blocks: [u64; window_blocks],

  // The first number in the front. It's negative if the window has yet to be placed.
  front: FrontStart,
  flags: [u8; front_size],
}

type FrontStart = Int where -front_size <= it <= max_ticket + block_size

fn Window.unplaced() -> Window {
  Window {
    first_block: -window_blocks,
    blocks: [0; window_blocks],
    front: -front_size,
    flags: [0; front_size],
  }
}

fn Window.is_placed(self) -> Bool { @front >= 0 }

// Forgets its tickets, and starts again at a block.
fn Window.move_to(edit self, block: Int) {
  if @is_placed() { self = Window.unplaced() }
  (@first_block, @front) = (block, block * block_size)
}

fn Window.covers(self, ticket: Ticket) -> Bool {
  0 <= block_of(ticket) - @first_block < window_blocks
}

inline fn Window.is_in_front(self, ticket: Ticket) -> Bool { 0 <= ticket - @front < front_size }

// How many of its blocks are below the front.
inline fn Window.blocks_passed(self) -> Int { @front / block_size - @first_block }

fn Window.has(self, ticket: Ticket) -> Bool {
  require @covers(ticket)

  if @is_in_front(ticket) { return @flags[ticket - @front] != 0 }
  @blocks[block_of(ticket) - @first_block] & bit_of(ticket) != 0
}

// Returns false if the ticket was already there.
inline fn Window.add_in_front(edit self, ticket: Ticket) -> Bool {
  require @is_in_front(ticket)

  is_new = @flags[ticket - @front] == 0
  @flags[ticket - @front] = 1
  is_new
}

// Returns false if the ticket was already there.
fn Window.add(edit self, ticket: Ticket) -> Bool {
  require @covers(ticket)

  nth = block_of(ticket) - @first_block
  if ticket >= @front + front_size {
    @advance_to(min(nth - blocks_behind, window_blocks - front_blocks))
  }

  if ticket >= @front { return @add_in_front(ticket) }

  is_new = not @has(ticket)
  @blocks[nth] |= bit_of(ticket)
  is_new
}

// Moves the front up, so that it starts at the window's nth block.
simd fn Window.advance_to(edit self, nth: Size) {
  passed = @blocks_passed()
  for at in 0..front_blocks { @blocks[passed + at] = @front_bits(at) }
  for at in 0..front_blocks {
    bits = @blocks[nth + at]
    for k in 0..block_size {
      @flags[at * block_size + k] = if (bits >> k) & 1 == 1 { 1 } else { 0 }
    }
  }

  @front = (@first_block + nth) * block_size
}

inline fn Window.front_bits(self, at: Size) -> u64 {
  require at < front_blocks

  masks.bitmask_x64(k => @flags[at * block_size + k] != 0)
}

// Returns the bits of its nth block.
inline fn Window.bits(self, nth: Size) -> u64 {
  require nth < window_blocks

  at = nth - @blocks_passed()
  if 0 <= at < front_blocks { @front_bits(at) } else { @blocks[nth] }
}

// Adds its tickets in the range to runs that are all below it.
simd fn Window.push_runs(self, edit runs: List<Run>, range: TicketRange) {
  start = max(block_of(range.first) - @first_block, 0)
  end = min(block_of(range.last) + 1 - @first_block, @blocks_passed() + front_blocks)
  for nth in start..end { push_block(edit runs, @first_block + nth, @bits(nth), range) }
}
