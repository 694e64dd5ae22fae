// The running sums that each end keeps.

part of tickets

// Sums up the tickets in one range, in a fixed amount of memory.
//
// It doesn't remember the tickets, so it can't notice one that's added twice.
pub type Summary {
  pub readonly range: TicketRange,
  pub readonly count: Int,

  // The number of the search that it's a reply to, if that has one.
  pub readonly search_number: SearchNumber? = none,

  // From the lowest ticket to the highest. A split divides this, and not the whole range, so that
  // no rounds are spent on numbers that nobody used.
  span: TicketRange?,

  // The sum of the tickets' hashes. Different sets of small numbers often have the same first few
  // power sums, as 1, 5, 6 and 2, 3, 7 do, so those can't confirm an answer by themselves.
  fingerprint: u64,

  // The sums of the tickets raised to the powers 1, 2 and so on, up to the capacity.
  sums: List<Element>,
} where count >= 0, 1 <= sums.size <= max_capacity
  claim (@span is none) == (@count == 0)
  claim if @span is some(span) { @range.first <= span.first and span.last <= @range.last }

pub Summary is Equal

// Whether it sums up just these tickets.
pub spec fn Summary.is_of(self, tickets: [Int]) -> Bool {
  @count == tickets.size
    and (every ticket in tickets { @range.first <= ticket <= @range.last })
    and is_widened(@span, none, tickets)
    and @fingerprint == low_bits(hash_sum(tickets))
    and power_sums.are_sums_of(@sums, tickets)
}

// Whether it's the earlier summary with these tickets added. The smaller capacity counts.
pub spec fn Summary.adds_to(self, earlier: Summary, tickets: [Int]) -> Bool {
  @range == earlier.range
    and @count == earlier.count + tickets.size
    and (every ticket in tickets { @range.first <= ticket <= @range.last })
    and is_widened(@span, earlier.span, tickets)
    and @fingerprint == low_bits(earlier.fingerprint + hash_sum(tickets))
    and every k in 0..smaller_capacity(self, earlier.sums.size) {
      @sums[k].number() == mod(earlier.sums[k].number() + power_sum(tickets, k + 1))
    }
}

// Whether the span is the smallest that has the tickets, and all of the earlier span.
spec fn is_widened(span: TicketRange?, earlier: TicketRange?, tickets: [Int]) -> Bool {
  ends = span else return earlier is none and tickets.is_empty()
  (every ticket in tickets { ends.first <= ticket <= ends.last })
    and ends.first <= (earlier?.first else ends.first)
    and ends.last >= (earlier?.last else ends.last)
    and (tickets.has(ends.first) or earlier?.first == ends.first)
    and (tickets.has(ends.last) or earlier?.last == ends.last)
}

pub spec fn those_in(range: TicketRange, tickets: [Ticket]) -> [Ticket] {
  tickets.filter(ticket => range.first <= ticket <= range.last)
}

// The numbers in the range that are listed, in rising order.
pub spec fn once_each_in(range: TicketRange, tickets: [Int]) -> [Int] {
  opaque

  claim is_rising(result)
  claim every number in result { range.first <= number <= range.last and tickets.has(number) }
  claim every number in tickets {
    if range.first <= number <= range.last { result.has(number) }
  } by {
    prove range_list(range.first, range.last + 1)[number - range.first] == number
  }

  range_list(range.first, range.last + 1).filter(number => tickets.has(number))
}

pub fn Summary.new(capacity: Capacity, range: TicketRange = all_tickets) -> Summary {
  claim result.capacity() == capacity and result.count == 0 and result.range == range
  claim result.is_of([]) and result.search_number is none

  Summary { range, count: 0, span: none, fingerprint: 0, sums: List.filled(capacity, field.zero) }
}

// Sums up those of the tickets that are in the range. They can be in any order, and each counts
// once, however often it's listed.
pub fn Summary.of(
  tickets: [Ticket],
  capacity: Capacity,
  range: TicketRange = all_tickets,
) -> Summary {
  claim result.capacity() == capacity and result.range == range and result.search_number is none
  claim result.is_of(once_each_in(range, tickets))
  claim if evaluation.is_distinct(those_in(range, tickets)) {
    result.is_of(those_in(range, tickets))
  }

  var once = tickets.filter(ticket => range.has(ticket))
  once.sort()
  once.dedup()
  var summary = Summary.new(capacity, range)
  summary.add_all(once)
  proof summary_of_each_once(summary, once, tickets)
  summary
}

// Returns the summary as a reply to the search with this number, or to one that has none.
pub fn Summary.for_search(take self, number: SearchNumber?) -> Summary {
  claim result.search_number == number
  claim identical(result, Summary { ..old self, search_number: number })

  Summary { ..self, search_number: number }
}

pub fn Summary.capacity(self) -> Capacity { @sums.size }

// Returns the capacity that counts when it's compared with an end that has the other one.
fn Summary.smaller_capacity(self, other: Capacity) -> Capacity {
  claim result == smaller_capacity(self, other)

  min(@capacity(), other)
}

// The claims' own definition of that, so that a slip in the code can't change them too.
spec fn smaller_capacity(summary: Summary, other: Int) -> Int { min(summary.sums.size, other) }

// Adds a ticket, if it's in the summary's range. The caller has to add each one just once.
pub fn Summary.add(edit self, ticket: Ticket) {
  claim @capacity() == (old self).capacity() and @range == old @range
  claim @search_number == old @search_number
  claim @count == old @count + Int(@range.first <= ticket <= @range.last)
  claim every number: Ticket {
    if (old self).spans(number) or number == ticket and @range.has(ticket) { @spans(number) }
  }

  claim if @range.has(ticket) { @adds_to(old self, [ticket]) } else { self == old self }

  if not @range.has(ticket) { return }
  @tally(ticket)
  power_sums.add(edit @sums, ticket)
}

// Does what `add` does for each ticket, and is faster.
pub fn Summary.add_all(edit self, tickets: [Ticket]) {
  claim @capacity() == (old self).capacity() and @range == old @range
  claim @search_number == old @search_number
  claim @count == old @count + tickets.count(ticket => @range.first <= ticket <= @range.last)
  claim every ticket in tickets {
    if @range.has(ticket) { @spans(ticket) }
  }

  claim every number: Ticket {
    if (old self).spans(number) { @spans(number) }
  }

  claim @adds_to(old self, those_in(@range, tickets))

  covered = tickets.filter(ticket => @range.has(ticket))
  for at, ticket in covered {
    invariant @count == old @count + at and is_widened(@span, old @span, covered[..at])
    invariant @fingerprint == low_bits(old @fingerprint + hash_sum(covered[..at]))

    @tally(ticket)
  }

  power_sums.add_all(edit @sums, covered)
}

// Adds runs of consecutive tickets. They must be in its range, and in rising order.
fn Summary.add_runs(edit self, runs: [Run]) {
  proved require is_rising(members(runs)) and @count <= max_ticket + 1
  proved require every ticket in members(runs) { @range.first <= ticket <= @range.last }
  claim @adds_to(old self, members(runs)) and @sums.size == old @sums.size
  claim @search_number == old @search_number

  ends = span_of(runs) else return
  @count += count_in(runs)
  @span = widened(widened(@span, ends.first), ends.last)
  @fingerprint = @fingerprint +% fingerprint_of(runs)
  run_sums.add(edit @sums, runs)
}

// Adds a ticket to everything but the power sums.
fn Summary.tally(edit self, ticket: Ticket) {
  proved require @range.has(ticket)

  @count += 1
  @span = widened(@span, ticket)
  @fingerprint = @fingerprint +% hash(ticket)
}

// Whether a split of this summary would cover the number.
pub spec fn Summary.spans(self, number: Ticket) -> Bool {
  @span is some(span) and span.first <= number <= span.last
}
