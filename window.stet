// The stretch of numbers where a ledger expects its next tickets.

part of tickets

const window_blocks = 64

// The front is the part of the window where the newest tickets are.
const front_blocks = 8
const front_size = front_blocks * block_size

// How many blocks the front keeps below the ticket that moves it, for those that were overtaken.
const blocks_behind = 1

// The front has a whole byte for each number, since setting a bit has to wait for the one before
// it. It only moves up, so the blocks below it are up to date, and those above it are empty.
type Window {
  first_block: BlockNumber,
  blocks: [u64; window_blocks],

  // The first number in the front. It's negative if the window has yet to be placed.
  front: FrontStart,
  flags: [u8; front_size],
}
  where first_block * block_size
    <= front
    <= (first_block + window_blocks - front_blocks) * block_size
  claim @front % block_size == 0 and (@first_block >= 0 or @first_block == -window_blocks)
  claim every nth in 0..window_blocks {
    (@first_block + nth) * block_size < @front + front_size or @blocks[nth] == 0
  }

type BlockNumber = Int where -window_blocks <= it <= max_block

spec fn Window.holds(self, number: Int) -> Bool {
  nth = number / block_size - @first_block
  if number < 0 or not 0 <= nth < window_blocks { return false }
  if 0 <= number - @front < front_size { return @flags[number - @front] != 0 }
  has_bit(@blocks[nth], number % block_size)
}

type FrontStart = Int where -front_size <= it <= max_ticket + block_size

fn Window.unplaced() -> Window {
  Window {
    first_block: -window_blocks,
    blocks: [0; window_blocks],
    front: -front_size,
    flags: [0; front_size],
  }
}

fn Window.is_placed(self) -> Bool { @front >= 0 }

// Forgets its tickets, and starts again at a block.
fn Window.move_to(edit self, block: Int) {
  require 0 <= block <= max_block

  claim @first_block == block and every ticket: Ticket { not @holds(ticket) }

  self = Window {
    first_block: block,
    blocks: [0; window_blocks],
    front: block * block_size,
    flags: [0; front_size],
  }
}

fn Window.covers(self, ticket: Ticket) -> Bool {
  0 <= block_of(ticket) - @first_block < window_blocks
}

inline fn Window.is_in_front(self, ticket: Ticket) -> Bool { 0 <= ticket - @front < front_size }

// How many of its blocks are below the front.
inline fn Window.blocks_passed(self) -> Int { @front / block_size - @first_block }

fn Window.has(self, ticket: Ticket) -> Bool {
  require @covers(ticket)

  claim result == @holds(ticket)

  if @is_in_front(ticket) { return @flags[ticket - @front] != 0 }
  @blocks[block_of(ticket) - @first_block] & bit_of(ticket) != 0
}

// Returns false if the ticket was already there.
inline fn Window.add_in_front(edit self, ticket: Ticket) -> Bool {
  require @is_in_front(ticket)

  claim result == not (old self).holds(ticket) and @first_block == old @first_block
  claim every other: Ticket {
    @holds(other) == (other == ticket or (old self).holds(other))
  }

  is_new = @flags[ticket - @front] == 0
  @flags[ticket - @front] = 1
  is_new
}

// Returns false if the ticket was already there.
fn Window.add(edit self, ticket: Ticket) -> Bool {
  require @covers(ticket)

  claim result == not (old self).holds(ticket) and @first_block == old @first_block
  claim every other: Ticket {
    @holds(other) == (other == ticket or (old self).holds(other))
  }

  nth = block_of(ticket) - @first_block
  if ticket >= @front + front_size {
    @advance_to(min(nth - blocks_behind, window_blocks - front_blocks))
  }

  if ticket >= @front { return @add_in_front(ticket) }

  is_new = not @has(ticket)
  @blocks[nth] |= bit_of(ticket)
  is_new
}

// Moves the front up, so that it starts at the window's nth block.
simd fn Window.advance_to(edit self, nth: Size) {
  require nth <= window_blocks - front_blocks, @first_block + nth <= max_block

  proved require nth >= @blocks_passed()
  claim @front == (@first_block + nth) * block_size and @first_block == old @first_block
  claim every ticket: Ticket { @holds(ticket) == (old self).holds(ticket) }

  passed = @blocks_passed()
  for at in 0..front_blocks {
    invariant every i in 0..at * block_size {
      has_bit(@blocks[passed + i / block_size], i % block_size) == (@flags[i] != 0)
    }

    @blocks[passed + at] = bits_of(@flags, at)
  }

  for at in 0..front_blocks {
    invariant every i in 0..at * block_size {
      has_bit(@blocks[nth + i / block_size], i % block_size) == (@flags[i] != 0)
    }

    bits = @blocks[nth + at]
    for k in 0..block_size {
      @flags[at * block_size + k] = if (bits >> k) & 1 == 1 { 1 } else { 0 }
    }
  }

  @front = (@first_block + nth) * block_size
}

// Returns one block of the front's flags.
inline fn bits_of(flags: [u8; front_size], at: Size) -> u64 {
  require at < front_blocks

  claim every k in 0..block_size { has_bit(result, k) == (flags[at * block_size + k] != 0) }

  masks.bitmask_x64(k => flags[at * block_size + k] != 0)
}

// Returns the bits of its nth block.
inline fn Window.bits(self, nth: Size) -> u64 {
  require nth < window_blocks

  claim every ticket: Ticket {
    block_has(@first_block + nth, result, ticket)
      == (block_of(ticket) == @first_block + nth and @holds(ticket))
  }

  at = nth - @blocks_passed()
  if 0 <= at < front_blocks { bits_of(@flags, at) } else { @blocks[nth] }
}

// Adds its tickets in the range to runs that are all below it.
simd fn Window.push_runs(self, edit runs: List<Run>, range: TicketRange) {
  proved require rise_below(runs, @first_block * block_size)
  claim rise_below(runs, (@first_block + window_blocks) * block_size)
  claim every ticket: Ticket {
    members(runs).has(ticket)
      == (members(old runs).has(ticket) or range.has(ticket) and @holds(ticket))
  }

  start = max(block_of(range.first) - @first_block, 0)
  end = min(block_of(range.last) + 1 - @first_block, @blocks_passed() + front_blocks)
  for nth in start..end {
    invariant every ticket: Ticket {
      members(runs).has(ticket)
        == (members(old runs).has(ticket)
          or range.has(ticket) and @holds(ticket) and block_of(ticket) < @first_block + nth)
    }

    push_block(edit runs, @first_block + nth, @bits(nth), range)
  }
}
