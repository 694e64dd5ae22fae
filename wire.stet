// A summary as bytes. Numbers are unsigned and little-endian.
//
//   offset  size
//        0     1  the format's version, which is 2 if there's a search's number, and otherwise 1
//        1     2  the capacity
//        3    16  the first and last numbers of the range
//       19     8  how many tickets there are
//       27    16  the lowest and highest tickets, or zeros if there are none
//       43     8  the fingerprint
//       51     8  each power sum, from the first power up to the capacity
//     then     8  the search's number, in version 2 only
//      end     4  the CRC-32 of all the bytes before it

part of tickets

const plain_version = 1
const numbered_version = 2

const capacity_at = 1
const range_at = 3
const count_at = 19
const span_at = 27
const fingerprint_at = 43
const sums_at = 51
const search_number_size = 8
const checksum_size = 4

pub type Unreadable =
  // The bytes were cut short or changed on the way, so ask for them again.
  | damaged
  // The bytes arrived whole, in a format that this package doesn't know.
  | unknown_version(u8)
  // The bytes arrived whole, and say something that's true of no set of tickets.
  | impossible

Unreadable is Shown {
  fn text(self) -> Text {
    match self {
      :damaged => "the summary was cut short or damaged"
      :unknown_version(version) => "the summary is in version {version} of the format"
      :impossible => "the summary has a size or a number that no summary can have"
    }
  }
}

// Whether the bytes are the summary's, by the table at the top of this file.
spec fn is_encoding(bytes: [u8], summary: Summary) -> Bool {
  bytes.size == (if summary.search_number is none { 55 } else { 63 }) + 8 * summary.sums.size
    and has_right_checksum(bytes)
    and match summary.search_number {
      none => bytes[0] == 1
      some(number) => bytes[0] == 2 and bytes.load_le64(51 + 8 * summary.sums.size) == number
    }
    and bytes.load_le16(1) == summary.sums.size
    and bytes.load_le64(3) == summary.range.first
    and bytes.load_le64(11) == summary.range.last
    and bytes.load_le64(19) == summary.count
    and bytes.load_le64(27) == (summary.span?.first else 0)
    and bytes.load_le64(35) == (summary.span?.last else 0)
    and bytes.load_le64(43) == summary.fingerprint
    and every k, sum in summary.sums { bytes.load_le64(51 + 8 * k) == sum.number() }
}

spec fn has_right_checksum(bytes: [u8]) -> Bool {
  bytes.size > 4 and bytes.load_le32(bytes.size - 4) == crc.crc32(0, bytes[..bytes.size - 4])
}

pub fn Summary.to_bytes(self) -> List<u8> {
  // The size doesn't depend on the tickets.
  claim result.size == 55 + 8 * @sums.size + if @search_number is none { 0 } else { 8 }
  claim is_encoding(result, self)

  is_numbered = @search_number is not none
  sums_end = sums_at + 8 * @sums.size
  checksum_at = sums_end + if is_numbered { search_number_size } else { 0 }
  var bytes = List.filled(checksum_at + checksum_size, u8(0))
  bytes[0] = if is_numbered { numbered_version } else { plain_version }
  bytes.store_le16(capacity_at, u16(@capacity()))
  write_range(edit bytes, range_at, @range)
  bytes.store_le64(count_at, u64(@count))
  if @span is some(span) { write_range(edit bytes, span_at, span) }
  bytes.store_le64(fingerprint_at, @fingerprint)
  write_sums(edit bytes[sums_at..sums_end], @sums)
  if @search_number is some(number) { bytes.store_le64(sums_end, u64(number)) }
  bytes.store_le32(checksum_at, crc.crc32(0, bytes[..checksum_at]))
  bytes
}

fn write_range(edit bytes: [u8], at: Size, range: TicketRange) {
  require at + 16 <= bytes.size

  bytes.store_le64(at, u64(range.first))
  bytes.store_le64(at + 8, u64(range.last))
}

simd fn write_sums(edit bytes: [u8], sums: [Element]) {
  require bytes.size == 8 * sums.size

  claim every k, sum in sums { bytes.load_le64(8 * k) == sum.number() }

  var at: Size = 0
  while at + rows.width <= sums.size {
    invariant at <= sums.size and every i in 0..at { bytes.load_le64(8 * i) == sums[i].number() }

    values = rows.values(rows.load(sums, at))
    for k in 0..rows.width {
      invariant every i in 0..at + k { bytes.load_le64(8 * i) == sums[i].number() }

      bytes.store_le64(8 * (at + k), values[k])
    }

    at += rows.width
  }

  for k in at..sums.size {
    invariant every i in 0..k { bytes.load_le64(8 * i) == sums[i].number() }

    bytes.store_le64(8 * k, u64(sums[k].value()))
  }
}

pub fn Summary.from_bytes(bytes: [u8]) -> Summary fails Unreadable {
  claim never panics
  claim (fails :damaged) == not has_right_checksum(bytes)

  // It accepts nothing but a summary's own bytes, so none of them is ignored.
  claim if succeeds { is_encoding(bytes, result) }
  claim every summary: Summary {
    if is_encoding(bytes, summary) and summary.count <= max_ticket + 1 {
      succeeds and result == summary
    }
  } by {
    if succeeds and summary.sums.size == result.sums.size {
      prove every k, sum in summary.sums {
        (sum.number() == result.sums[k].number()) == (sum == result.sums[k])
      } by {
        field.same_element(sum, result.sums[k])
      }
    }
  }

  if bytes.size <= checksum_size { fail :damaged }
  body = bytes[..bytes.size - checksum_size]
  if bytes.load_le32(body.size) != crc.crc32(0, body) { fail :damaged }
  is_numbered = body[0] == numbered_version
  if body[0] != plain_version and not is_numbered { fail :unknown_version(body[0]) }

  if body.size < sums_at { fail :impossible }
  capacity = Capacity.of(body.load_le16(capacity_at)) else fail :impossible
  sums_end = sums_at + 8 * capacity
  if body.size != sums_end + if is_numbered { search_number_size } else { 0 } { fail :impossible }

  range = read_range(body, range_at)
  count = body.load_le64(count_at)
  ends = read_range(body, span_at)
  if count > u64(all_tickets.size()) or count > 0 and not range.covers(ends) { fail :impossible }
  if count == 0 and (ends.first, ends.last) != (0, 0) { fail :impossible }

  var sums = List.filled(capacity, field.zero)
  read_sums(body[sums_at..sums_end], edit sums)
  Summary {
    range,
    count: Int(count),
    search_number: if is_numbered { read_residue(body, sums_end) } else { none },
    span: if count > 0 { ends } else { none },
    fingerprint: body.load_le64(fingerprint_at),
    sums,
  }
}

simd fn read_sums(bytes: [u8], edit sums: [Element]) fails Unreadable {
  require bytes.size == 8 * sums.size

  claim succeeds == every k in 0..sums.size { bytes.load_le64(8 * k) < field.prime }
  claim if succeeds {
    every k, sum in sums { sum.number() == bytes.load_le64(8 * k) }
  }

  var at: Size = 0
  while at + rows.width <= sums.size {
    invariant at <= sums.size and every i in 0..at { sums[i].number() == bytes.load_le64(8 * i) }

    var values = [u64(0); rows.width]
    for k in 0..rows.width { values[k] = bytes.load_le64(8 * (at + k)) }
    row = rows.of_values(values) else fail :impossible
    rows.store_elements(edit sums, at, row)
    at += rows.width
  }

  for k in at..sums.size {
    invariant every i in 0..k { sums[i].number() == bytes.load_le64(8 * i) }

    sums[k] = field.element(read_residue(bytes, 8 * k))
  }
}

fn read_range(body: [u8], at: Size) -> TicketRange fails Unreadable {
  require at + 16 <= body.size

  first = read_residue(body, at)
  last = read_residue(body, at + 8)
  if first > last { fail :impossible }
  TicketRange { first, last }
}

fn read_residue(body: [u8], at: Size) -> field.Residue fails Unreadable {
  require at + 8 <= body.size

  field.Residue.of(body.load_le64(at)) else fail :impossible
}
