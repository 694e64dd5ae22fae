test "blocks become the fewest runs that have their tickets in a range" (
  random_blocks: List<u64>,
  first: u8,
  length: u8,
) {
  blocks = random_blocks.first_items(4) + [each(0, u64.max_value(), u64(1) << 63), u64.max_value()]
  range = TicketRange { first: Int(first), last: Int(first) + Int(length) }
  var runs = List<Run>(), expected = List<Ticket>()
  for block, bits in blocks {
    push_block(edit runs, block, bits, range)
    for bit in 0..64 {
      ticket = Ticket(64 * block + bit)
      if (bits >> bit) & 1 == 1 and range.has(ticket) { expected.push(ticket) }
    }
  }

  expect run_sums.numbers_in(runs) == expected
  for i in 1..runs.size { expect runs[i].first > runs[i - 1].last + 1 }
}
