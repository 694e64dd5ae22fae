import codec

fn sample() -> Summary { Summary.of([2, 3], 2, TicketRange { first: 1, last: 9 }) }

fn with_checksum(body: [u8]) -> List<u8> { concat([body, crc.crc32(0, body).le_bytes()]) }

// Returns the sample's bytes with one number changed, and a checksum that's right for them.
fn forged(at: Size, number: u64) -> List<u8> {
  var body = sample().to_bytes()
  body.truncate(body.size - 4)
  body.store_le64(at, number)
  with_checksum(body)
}

test "the format, as worked out by another program" {
  fields = [
    "010200",
    "01000000000000000900000000000000",
    "0200000000000000",
    "02000000000000000300000000000000",
    "bbe698f7c24a63b4",
    "05000000000000000d00000000000000",
    "ee697b66",
  ]

  expect codec.hex(sample().to_bytes()) == fields.join("")
}

test "a search's number adds 8 bytes, as worked out by another program" {
  summary = Summary.of([1, 2, 3], 4)
  fields = [
    "0000000000000000000000000000001b",
    "0300000000000000",
    "01000000000000000300000000000000",
    "7c439b80af786d45",
    "06000000000000000e0000000000000024000000000000006200000000000000",
  ].join("")

  (plain, numbered) = (summary.to_bytes(), summary.for_search(max_ticket).to_bytes())
  expect plain.size == 87 and codec.hex(plain) == "010400" + fields + "313a063c"
  expect numbered.size == 95
    and codec.hex(numbered) == "020400" + fields + "000000000000001b" + "0fb32183"
  expect Summary.from_bytes(numbered).search_number == max_ticket
  expect summary.for_search(7).for_search(none).to_bytes() == plain
}

test "a summary reads back with its search's number" (
  tickets: List<Ticket>,
  number: SearchNumber?,
) {
  summary = Summary.of(tickets, each(1, 8, 19)).for_search(number)
  read = Summary.from_bytes(summary.to_bytes())
  expect read == summary and read.search_number == number
}

test "a search's number has to be in range, and be there just when the version says so" {
  numbered = sample().for_search(0).to_bytes()
  body = numbered[..numbered.size - 12]
  expect Summary.from_bytes(with_checksum(body + [0; 8])).search_number == 0
  for wrong in [
    concat([body]),
    concat([body, u64(field.prime).le_bytes()]),
    concat([[1], body[1..], [0; 8]]),
  ] {
    expect Summary.from_bytes(with_checksum(wrong)) fails :impossible
  }
}

test "a summary reads back the same" (tickets: List<Ticket>, range: TicketRange, extra: u8) {
  summary = Summary.of(tickets, 1 + Int(extra), range)
  expect Summary.from_bytes(summary.to_bytes()) == summary
}

test "a summary of the largest capacity reads back the same" {
  summary = Summary.of([0, max_ticket], max_capacity).for_search(each(none, max_ticket))
  expect Summary.from_bytes(summary.to_bytes()) == summary
}

test "a summary that's cut short, too long or wrong in any bit is refused" {
  bytes = each(sample(), Summary.of([1, 2, 3], 4).for_search(max_ticket)).to_bytes()
  for size in 0..bytes.size { expect Summary.from_bytes(bytes[..size]) fails :damaged }
  expect Summary.from_bytes(bytes + [0]) fails :damaged
  for bit in 0..8 * bytes.size {
    var flipped = copy bytes
    flipped[bit / 8] ^= u8(1) << (bit % 8)
    expect Summary.from_bytes(flipped) fails :damaged
  }
}

test "a right checksum doesn't excuse an impossible summary" {
  for (at, number) in [
    (capacity_at, 0),
    (capacity_at, 3),
    (range_at, 10),
    (range_at + 8, field.prime),
    (count_at, field.prime + 1),
    (span_at, 0),
    (span_at, 4),
    (span_at + 8, 10),
    (sums_at + 8, field.prime),
  ] {
    expect Summary.from_bytes(forged(at, u64(number))) fails :impossible
  }

  expect Summary.from_bytes(with_checksum([1])) fails :impossible
  expect Summary.from_bytes(with_checksum([2])) fails :impossible
  expect Summary.from_bytes(with_checksum([0])) fails :unknown_version(0)
  expect Summary.from_bytes(with_checksum([3])) fails :unknown_version(3)
}

test "a summary with no tickets can't have a highest one" {
  var body = Summary.new(2).to_bytes()
  body.truncate(body.size - 4)
  body.store_le64(span_at + 8, 77)
  expect Summary.from_bytes(with_checksum(body)) fails :impossible
}

test "each sum is written as its value, and refused unless it's below the prime" {
  summary = Summary.of([2, max_ticket], 19)
  too_large = each(u64(field.prime), u64.max_value())
  for k, sum in summary.sums {
    var body = summary.to_bytes()
    body.truncate(body.size - 4)
    expect body.load_le64(sums_at + 8 * k) == u64(sum.value())
    body.store_le64(sums_at + 8 * k, field.prime - 1)
    expect Summary.from_bytes(with_checksum(body)).sums[k].value() == field.prime - 1
    body.store_le64(sums_at + 8 * k, too_large)
    expect Summary.from_bytes(with_checksum(body)) fails :impossible
  }
}

test "a number that's wrong despite the checksum never gets a wrong ticket named" (number: u64) {
  at = each(
    range_at,
    range_at + 8,
    count_at,
    span_at,
    span_at + 8,
    fingerprint_at,
    sums_at,
    sums_at + 8,
  )
  issued = Summary.from_bytes(forged(at, number)) catch _ { return }
  outcome = compare(issued, Summary.of([2], 2, issued.range)) catch _ { return }
  if outcome is :missing(named) { expect named == [3] }
}

expect "{Unreadable.unknown_version(2)}" == "the summary is in version 2 of the format"
