import ./helpers { between }

expect between(10, 19).split(3) == [between(10, 13), between(14, 17), between(18, 19)]
expect all_tickets.split(2) == [between(0, max_ticket / 2), between(max_ticket / 2 + 1, max_ticket)]
expect "{between(3, 8)}" == "tickets 3 to 8"

test "each number of a range is in exactly one part" {
  for size in 2..20 {
    for max_parts in 2..=size {
      parts = between(5, 4 + size).split(max_parts)
      for ticket in 0..30 {
        expect parts.count(part => part.has(ticket)) == Int(5 <= ticket < 5 + size)
      }
    }
  }
}

test "a damaged request gives no range" {
  expect TicketRange.of(9, 5) is none
  expect TicketRange.of(-1, 5) is none
  expect TicketRange.of(0, max_ticket + 1) is none
  expect TicketRange.of(u64(0), u64.max_value()) is none
}

test "a request may be for one number, or for the whole day" {
  expect TicketRange.of(5, 5) == between(5, 5)
  expect TicketRange.of(0, max_ticket) == all_tickets
}

test "any two integers give just their own range, or none" (near_first: i8, near_last: i8) {
  ends: List<Int> = [Int.min_value() + 128, 0, max_ticket, Int.max_value() - 128]
  for (first, last) in ends.flat_map(a => ends.map(b => (a + near_first, b + near_last))) {
    if 0 <= first <= last <= max_ticket {
      expect TicketRange.of(first, last) is some(range)
        and range.first == first
        and range.last == last
    } else {
      expect TicketRange.of(first, last) is none
    }
  }
}
