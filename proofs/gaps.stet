// Why the roots among the office's gaps are the missing tickets.
//
// Each number of the elevator's span is held, or named, or unused.

part of tickets

spec fn numbers_of_run(run: Run) -> [Int] {
  claim every number in run.first..run.last + 1 { result.has(number) } by {
    prove result[number - run.first] == number
  }

  range_list(run.first, run.last + 1)
}

proof fn shortfall_is_possible(issued: Summary, span: TicketRange?, received: [Int], lost: [Int]) {
  require is_short_by(issued, received, lost), is_rising(received), is_widened(span, none, received)
  claim may_be_subset(issued, received.size, span)

  subset_is_possible(issued, received.size, span, received + lost, received)
}

// If the office is only short, its summary is one that `compare` can name the lost tickets from.
proof fn lost_tickets_add_up(issued: Summary, own: Summary, received: [Int]) {
  require own.is_of(received), is_rising(received), own.range == issued.range
  claim every lost: List<Ticket> {
    if is_short_by(issued, received, lost) {
      may_be_subset(issued, own.count, own.span) and issued.adds_to(own, lost)
    }
  } by {
    shortfall_is_possible(issued, own.span, received, lost)
    summary_grows(issued, own, received, lost)
  }
}

proof fn completion_agrees(issued: Summary, own: Summary, received: [Int], named: [Int]) {
  require own.is_of(received), issued.adds_to(own, named)

  spec capacity = smaller_capacity(issued, own.sums.size)
  claim issued.agrees_with(received + named, capacity)

  totals_join(received, named, 0)
  spans_join(issued.span, own.span, received, named)
  prove every k in 0..capacity {
    issued.sums[k].number() == mod(power_sum(received + named, k + 1))
  }
}

// Whether the gaps have just the numbers from `start` up to `end` that aren't held.
spec fn are_gaps(gaps: [Int], start: Int, end: Int, held: [Int]) -> Bool {
  is_rising(gaps)
    and (every number in held { number < end })
    and (every number in gaps { start <= number < end and not held.has(number) })
    and every number in start..end { gaps.has(number) or held.has(number) }
}

proof fn earlier_runs_come_first(runs: [Run], count: Int) {
  require 0 <= count <= runs.size
  decreases runs.size
  claim members(runs[..count]).is_prefix_of(members(runs))

  if count < runs.size { earlier_runs_come_first(runs[..runs.size - 1], count) }
}

proof fn run_follows_the_last(runs: [Run], at: Int) {
  require 0 <= at < runs.size, is_rising(members(runs))

  spec run = runs[at]
  claim members(runs[..at + 1]) == members(runs[..at]) + range_list(run.first, run.last + 1)
  claim members(runs).has(run.first) and members(runs).has(run.last)
  claim at == 0 or runs[at - 1].last < run.first

  earlier_runs_come_first(runs, at + 1)
  size = members(runs[..at]).size
  prove members(runs)[size] == run.first and members(runs)[size + run.last - run.first] == run.last
}

proof fn one_more_gap(
  gaps: [Run],
  before: [Run],
  start: Int,
  first: Int,
  end: Int,
  next: Int,
  held: [Int],
) {
  require start <= first <= end <= next, are_gaps(members(before), start, first, held)
  require if first == end {
    gaps == before
  } else {
    gaps.last() is some(gap)
      and gap.first == first
      and gap.last == end - 1
      and gaps[..gaps.size - 1] == before
  }

  claim are_gaps(members(gaps), start, next, held + range_list(end, next))

  prove every number in first..end { range_list(first, end).has(number) } by {
    prove range_list(first, end)[number - first] == number
  }

  prove every number in end..next { range_list(end, next).has(number) } by {
    prove range_list(end, next)[number - end] == number
  }
}

spec fn is_left_over(left: [Element], whole: Run, sums: [Element]) -> Bool {
  left.size <= sums.size and every k in 0..left.size {
    left[k].number() == mod(power_sum(numbers_of_run(whole), k + 1) - sums[k].number())
  }
}

proof fn gaps_less_unused(
  differences: [Element],
  unused_sums: [Element],
  issued: Summary,
  whole: Run,
  received: [Int],
  gaps: [Int],
  lost: [Int],
) {
  require issued.is_of(received + lost), is_left_over(unused_sums, whole, issued.sums)
  require is_permutation(received + gaps, numbers_of_run(whole)),
    differences.size <= unused_sums.size
  require every k in 0..differences.size {
    differences[k].number() == mod(mod(-unused_sums[k].number()) + power_sum(gaps, k + 1))
  }

  claim every k in 0..differences.size {
    differences[k].number() == mod(power_sum(lost, k + 1))
  } by {
    (in_gaps, in_whole) = (power_sum(gaps, k + 1), power_sum(numbers_of_run(whole), k + 1))
    modular.substitute(
      in_gaps - in_whole,
      1,
      issued.sums[k].number(),
      power_sum(received + lost, k + 1),
    )
  }
}

proof fn candidates_are_divided(polynomial: [Element], candidates: [Ticket]) {
  require is_rising(candidates)

  spec (named, unused) =
    (roots.roots_among(polynomial, candidates), roots.others_among(polynomial, candidates))
  claim is_rising(named) and is_rising(unused) and is_permutation(candidates, named + unused)
}

proof fn roots_are_the_lost(polynomial: [Element], candidates: [Ticket], lost: [Ticket]) {
  require is_rising(candidates), is_rising(lost), has_just_roots(numbers_of(polynomial), lost)
  require every ticket in lost { candidates.has(ticket) }
  claim roots.roots_among(polynomial, candidates) == lost

  same_rising_lists(roots.roots_among(polynomial, candidates), lost)
}

spec fn leaves_out(issued: Summary, whole: Run, unused: [Int], unused_sums: [Element]) -> Bool {
  issued.count == numbers_of_run(whole).size - unused.size
    and issued.fingerprint == low_bits(hash_sum(numbers_of_run(whole)) - hash_sum(unused))
    and power_sums.are_sums_of(unused_sums, unused)
    and (unused.is_empty() or unused[0] != whole.first and unused[unused.size - 1] != whole.last)
}

proof fn all_but_unused(
  issued: Summary,
  whole: Run,
  received: [Int],
  gaps: [Int],
  named: [Int],
  unused: [Int],
  unused_sums: [Element],
) {
  require issued.span is some(span) and span.first == whole.first and span.last == whole.last
  require is_permutation(received + gaps, numbers_of_run(whole)),
    is_permutation(gaps, named + unused)
  require is_rising(unused),
    leaves_out(issued, whole, unused, unused_sums),
    is_left_over(unused_sums, whole, issued.sums)
  claim issued.agrees_with(received + named, unused_sums.size)

  (all, kept) = (numbers_of_run(whole), received + named)
  prove is_permutation(all, kept + unused)
  prove all.has(whole.first) and all.has(whole.last)
  prove every k in 0..unused_sums.size {
    issued.sums[k].number() == mod(power_sum(kept, k + 1))
  } by {
    modular.substitute(
      power_sum(all, k + 1),
      -1,
      power_sum(all, k + 1) - issued.sums[k].number(),
      power_sum(unused, k + 1),
    )
  }
}
