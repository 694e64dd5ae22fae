// Follows splits until every missing ticket is named.

part of tickets

// The office's search through one elevator's day. It sends nothing itself: ask the elevator for a
// summary of each range that's `wanted`, and pass whichever replies arrive to `receive`.
//
// Its ranges make a tree, whose root is the first. A walk of that meets them in rising order, so
// nothing has to be sorted.
pub type Search { tree: List<Branch>, wanted_count: Int } where tree.size > 0

type Branch { range: TicketRange, progress: Progress }

type Progress =
  | wanted
  | named(List<Ticket>)
  // Its parts are side by side in the tree, from `start` up to `end`.
  | split(Parts)

type Parts { start: Size, end: Size }

pub fn Search.new(range: TicketRange = all_tickets) -> Search {
  Search { tree: [Branch { range, progress: :wanted }], wanted_count: 1 }
}

// Returns the ranges whose summaries are still needed, in rising order.
pub fn Search.wanted(self) -> List<TicketRange> {
  var ranges = List<TicketRange>()
  ranges.reserve_exact(@wanted_count)
  @push_wanted(@tree[..1], edit ranges)
  ranges
}

// allow(may-not-terminate): each level's ranges are half as wide, so there are at most 63.
fn Search.push_wanted(self, branches: [Branch], edit ranges: List<TicketRange>) {
  for branch in branches {
    match branch.progress {
      :wanted => ranges.push(branch.range)
      :named(_) => {}
      :split(parts) => @push_wanted(@tree[parts.start..parts.end], edit ranges)
    }
  }
}

// Compares one of the elevator's summaries with the office's ledger. One that isn't wanted, such as
// a second copy, is ignored. If this fails, nothing has changed, and the range is still wanted.
pub fn Search.receive(edit self, issued: Summary, office: Ledger) fails Mismatch {
  claim if fails or (old self).find_wanted(issued.range) is none { identical(self, old self) }

  at = @find_wanted(issued.range) else return
  match take office.compare_with(issued) {
    :missing(tickets) => @tree[at].progress = :named(tickets)
    :split(parts) => {
      @tree[at].progress = :split(Parts { start: @tree.size, end: @tree.size + parts.size })
      @tree.reserve(parts.size)
      for range in parts { @tree.push(Branch { range, progress: :wanted }) }
      @wanted_count += parts.size
    }
  }

  @wanted_count -= 1
}

// Returns the range's place in the tree, if it's wanted.
fn Search.find_wanted(self, range: TicketRange) -> Size? {
  var at: Size = 0
  while @tree[at].progress is :split(parts) {
    before = @tree[parts.start..parts.end].partition_point(part => part.range.last < range.first)
    at = parts.start + before
    if at == parts.end { return none }
  }

  if @tree[at].progress is :wanted and @tree[at].range == range { at } else { none }
}

// Returns all the missing tickets in rising order, or none while a range is still wanted.
pub fn Search.missing(self) -> List<Ticket>? {
  if @wanted_count == 0 { @named_so_far() } else { none }
}

// Returns the tickets that are known to be missing, in rising order. There may be more.
pub fn Search.named_so_far(self) -> List<Ticket> {
  var named = List<Ticket>()
  named.reserve_exact(@tree.sum(branch => if branch.progress is :named(tickets) {
    tickets.size
  } else {
    0
  }))

  @push_named(@tree[..1], edit named)
  named
}

// allow(may-not-terminate): each level's ranges are half as wide, so there are at most 63.
fn Search.push_named(self, branches: [Branch], edit named: List<Ticket>) {
  for branch in branches {
    match branch.progress {
      :wanted => {}
      :named(tickets) => named.extend(tickets)
      :split(parts) => @push_named(@tree[parts.start..parts.end], edit named)
    }
  }
}
