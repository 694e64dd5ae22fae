// A summary as bytes. Numbers are unsigned and little-endian.
//
//   offset  size
//        0     1  the format's version, which is 1
//        1     2  the capacity
//        3    16  the first and last numbers of the range
//       19     8  how many tickets there are
//       27    16  the lowest and highest tickets, or zeros if there are none
//       43     8  the fingerprint
//       51     8  each power sum, from the first power up to the capacity
//      end     4  the CRC-32 of all the bytes before it

part of tickets

const format_version = 1

const capacity_at = 1
const range_at = 3
const count_at = 19
const span_at = 27
const fingerprint_at = 43
const sums_at = 51
const checksum_size = 4

pub type Unreadable =
  // The bytes were cut short or changed on the way, so ask for them again.
  | damaged
  // The bytes arrived whole, in a format that this package doesn't know.
  | unknown_version(u8)
  // The bytes arrived whole, and say something that's true of no set of tickets.
  | impossible

Unreadable is Shown {
  fn text(self) -> Text {
    match self {
      :damaged => "the summary was cut short or damaged"
      :unknown_version(version) => "the summary is in version {version} of the format"
      :impossible => "the summary has a size or a number that no summary can have"
    }
  }
}

pub fn Summary.to_bytes(self) -> List<u8> {
  // The size depends on the capacity alone.
  claim result.size == 55 + 8 * @sums.size

  var bytes: List<u8> = [format_version]
  bytes.put_le16(u16(@capacity()))
  for number in [@range.first, @range.last, @count, @span?.first else 0, @span?.last else 0] {
    bytes.put_le64(u64(number))
  }

  bytes.put_le64(@fingerprint)
  for sum in @sums { bytes.put_le64(u64(sum.value())) }
  bytes.put_le32(crc.crc32(0, bytes))
  bytes
}

pub fn Summary.from_bytes(bytes: [u8]) -> Summary fails Unreadable {
  claim never panics

  if bytes.size <= checksum_size { fail :damaged }
  body = bytes[..bytes.size - checksum_size]
  if bytes.load_le32(body.size) != crc.crc32(0, body) { fail :damaged }
  if body[0] != format_version { fail :unknown_version(body[0]) }

  if body.size < sums_at { fail :impossible }
  capacity = Capacity.of(body.load_le16(capacity_at)) else fail :impossible
  if body.size != sums_at + 8 * capacity { fail :impossible }

  range = read_range(body, range_at)
  count = body.load_le64(count_at)
  ends = read_range(body, span_at)
  if count > u64(all_tickets.size()) or count > 0 and not range.covers(ends) { fail :impossible }

  var sums = List.filled(capacity, field.zero)
  for k, edit sum in sums { sum = field.element(read_residue(body, sums_at + 8 * k)) }
  Summary {
    range,
    count: Int(count),
    span: if count > 0 { ends } else { none },
    fingerprint: body.load_le64(fingerprint_at),
    sums,
  }
}

fn read_range(body: [u8], at: Size) -> TicketRange fails Unreadable {
  require at + 16 <= body.size

  first = read_residue(body, at)
  last = read_residue(body, at + 8)
  if first > last { fail :impossible }
  TicketRange { first, last }
}

fn read_residue(body: [u8], at: Size) -> field.Residue fails Unreadable {
  require at + 8 <= body.size

  field.Residue.of(body.load_le64(at)) else fail :impossible
}
