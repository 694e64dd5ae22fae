// The office's own comparison. It has its ledger as well as its sums, so it knows where the
// polynomial's roots must be: in the gaps between the tickets that it holds.

part of tickets

// With more numbers than this in the gaps for each missing ticket, `compare` is as quick.
const max_candidates_per_root = 64

// With more blocks than this, a pass over a whole day costs more than it saves.
const max_blocks_to_pass = 1024

// Returns what `compare(issued, @summary(issued.range))` would.
fn Ledger.compare_with(self, issued: Summary) -> Outcome fails Mismatch {
  claim if succeeds and result is :split(parts) {
    issued.span is some(span) and is_tiled_by(span, parts) and every part in parts {
      part.size() < span.size() and 2 * part.size() <= span.size() + 1
    }
  }

  is_too_long = issued.range == all_tickets and (@settled?.blocks.size else 0) > max_blocks_to_pass
  if not is_too_long {
    held = @runs(issued.range)
    count = held.sum(run => run.size())
    if not could_hold(issued, count, span_of(held)) { fail :not_a_subset(issued.range) }

    shortfall = issued.count - count
    capacity = min(issued.capacity(), @capacity)
    if shortfall > capacity { return :split(parts_to_ask_for(issued, shortfall, capacity)) }
    if name_in_gaps(issued, held, shortfall, capacity) is some(named) { return :missing(named) }
  }

  compare(issued, @summary(issued.range))
}

// Names the missing tickets in rising order. Returns none if the gaps are too wide to try, or if
// the tickets in them don't make up the difference.
//
// The office's sums are the whole span's less its gaps'. Taken that way, they're only needed up to
// the shortfall, and the span's sums serve again to check the answer.
fn name_in_gaps(
  issued: Summary,
  held: [Run],
  shortfall: Size,
  capacity: Capacity,
) -> List<Ticket>? {
  require shortfall <= capacity <= issued.sums.size

  span = try issued.span
  if span.size() - issued.count > max_candidates_per_root * shortfall { return none }

  // The sums of the numbers in the span that the elevator didn't issue.
  whole = Run { first: span.first, last: span.last }
  var unused_sums = List.filled(capacity, field.zero)
  run_sums.add(edit unused_sums, [whole])
  for k, edit sum in unused_sums { sum = sum.minus(issued.sums[k]) }

  // After an outage the office may hold nothing in the range, and then has nothing to subtract.
  gaps = gaps_in(whole, held)
  var differences = copy issued.sums[..shortfall]
  if not held.is_empty() {
    for k, edit difference in differences { difference = unused_sums[k].negated() }
    run_sums.add(edit differences, gaps)
  }

  (named, unused) = roots.among(power_sums.polynomial(differences), run_sums.numbers_in(gaps))

  if named.size != shortfall or not is_all_but(issued, whole, unused, unused_sums) { return none }
  named
}

// Returns the runs of the whole that aren't held.
fn gaps_in(whole: Run, held: [Run]) -> List<Run> {
  var gaps = List<Run>(), first: Int = whole.first
  gaps.reserve_exact(held.size + 1)
  for run in held {
    if first < run.first { gaps.push(Run { first, last: run.first - 1 }) }
    first = run.last + 1
  }

  if first <= whole.last { gaps.push(Run { first, last: whole.last }) }
  gaps
}

// Whether the summary is that of its whole span without the unused numbers. Those are what the
// office would still lack once the named tickets had arrived, so it's `makes_up_difference`'s
// check.
fn is_all_but(issued: Summary, whole: Run, unused: [Ticket], unused_sums: [Element]) -> Bool {
  var fingerprint = fingerprint_of([whole])
  for number in unused { fingerprint = fingerprint -% hash(number) }
  if fingerprint != issued.fingerprint or whole.size() - unused.size != issued.count {
    return false
  }

  if unused.is_empty() { return unused_sums.all(sum => sum == field.zero) }

  var sums = List.filled(unused_sums.size, field.zero)
  power_sums.add_all(edit sums, unused)
  sums == unused_sums and unused.first() != whole.first and unused.last() != whole.last
}
