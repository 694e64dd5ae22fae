// Follows splits until every missing ticket is named.

part of tickets

// The office's search through one elevator's day. It sends nothing itself: ask the elevator for a
// summary of each range that's `wanted`, and pass whichever replies arrive to `receive`.
//
// Its ranges make a tree, whose root is the first. A walk of that meets them in rising order, so
// nothing has to be sorted.
pub type Search {
  // Send this with each request, for the elevator to put on its reply.
  pub readonly number: SearchNumber?,
  tree: List<Branch>,
  wanted_count: Size,

  // The range of its first refusal as `:fewer_tickets`. It may already have accepted a reply that
  // was short, so it then accepts no more.
  loss_seen_in: TicketRange? = none,
} where tree.size > 0
  claim is_tree(@tree)
  claim @wanted_count == @tree.count(branch => branch.progress is :wanted)
  claim every at in 0..@tree.size { adds_up(@tree, at) }
  claim @loss_seen_in is none or @wanted_count > 0

// `count` is how many tickets the elevator last said that it had in the range, and later replies
// have to count at least that many (losses.stet). It's the accepted reply's count. Until there is
// one it's 0, unless the root has an opening summary's. The root is its own parent.
type Branch { range: TicketRange, progress: Progress, count: Int, parent: Size } where count >= 0

type Progress =
  | wanted
  | named(List<Ticket>)
  // Its parts are side by side in the tree, from `start` up to `end`.
  | split(Parts)

type Parts { start: Size, end: Size } where start < end

pub spec fn Search.range(self) -> TicketRange { @tree[0].range }

pub spec fn Search.has_split(self, range: TicketRange) -> Bool {
  any branch in @tree { branch.progress is :split(_) and branch.range == range }
}

pub spec fn Search.wants(self, range: TicketRange) -> Bool {
  any branch in @tree { branch.progress is :wanted and branch.range == range }
}

pub spec fn Search.has_named(self, ticket: Ticket) -> Bool {
  any branch in @tree { branch.progress is :named(tickets) and tickets.has(ticket) }
}

// Whether it has finished the summary's range, with tickets that make up the difference between the
// office's and the summary.
pub spec fn Search.accounts_for(self, issued: Summary, received: [Int], capacity: Int) -> Bool {
  any branch in @tree {
    branch.range == issued.range
      and branch.progress is :named(tickets)
      and issued.agrees_with(received + tickets, capacity)
  }
}

// Whether the number is in a range that's still wanted.
pub spec fn Search.awaits(self, ticket: Ticket) -> Bool {
  any branch in @tree { branch.progress is :wanted and branch.range.has(ticket) }
}

// Whether the number is in a range that's wanted or finished.
pub spec fn Search.covers(self, ticket: Ticket) -> Bool {
  any branch in @tree {
    branch.progress is not :split(_) and branch.range.has(ticket)
  }
}

// Whether it has named nothing but lost tickets, and is still waiting to hear about the others.
pub spec fn Search.is_on_track(self, lost: [Ticket]) -> Bool {
  (every ticket: Ticket { not @has_named(ticket) or lost.has(ticket) })
    and every ticket in lost { @has_named(ticket) or @awaits(ticket) }
}

// Give each search a fresh number. Without one, it can't tell its own replies from late ones to an
// earlier search.
pub fn Search.new(range: TicketRange = all_tickets, number: SearchNumber? = none) -> Search {
  claim result.number == number and result.loss_seen_in is none and result.first_count() == 0
  claim every other: TicketRange { result.wants(other) == (other == range) }
  claim every ticket: Ticket { result.covers(ticket) == range.has(ticket) }
  claim every lost: List<Ticket> {
    if lost.all(ticket => range.has(ticket)) { result.is_on_track(lost) }
  }

  Search.held_to(0, range, number)
}

// Starts a search whose first reply has to count at least this many tickets.
inline fn Search.held_to(count: Int, range: TicketRange, number: SearchNumber?) -> Search {
  proved require count >= 0

  Search { number, tree: [Branch { range, progress: :wanted, count, parent: 0 }], wanted_count: 1 }
}

// Returns the ranges whose summaries are still needed, in rising order.
pub fn Search.wanted(self) -> List<TicketRange> {
  claim every range: TicketRange { result.has(range) == @wants(range) }
  claim are_in_order(result)

  var ranges = List<TicketRange>()
  ranges.reserve_exact(@wanted_count)
  @push_wanted(Parts { start: 0, end: 1 }, edit ranges)
  proof walk_of_whole_tree(@tree)
  proof wanted_in_order(@tree, leaves(@tree, 0, 1))
  ranges
}

// allow(deep-input): each level's ranges are half as wide, so there are at most 63.
fn Search.push_wanted(self, parts: Parts, edit ranges: List<TicketRange>) {
  decreases max(@tree.size - parts.start, 0)
  proved require parts.end <= @tree.size
  claim terminates
  claim ranges == old ranges + wanted_among(@tree, leaves(@tree, parts.start, parts.end))

  for at in parts.start..parts.end {
    proof one_more_branch(@tree, parts.start, at)
    match @tree[at].progress {
      :wanted => ranges.push(@tree[at].range)
      :named(_) => {}
      :split(inner) => @push_wanted(inner, edit ranges)
    }
  }
}

// Compares one of the elevator's summaries with the office's ledger. One that isn't wanted, such as
// a second copy, is ignored, and so is one whose number isn't this search's. If this fails, the
// range is still wanted, and nothing more is named.
//
// After `:fewer_tickets`, it refuses each wanted reply in the same way, and never finishes. So
// restore the elevator's ledger, and start a new search.
pub fn Search.receive(edit self, issued: Summary, office: Ledger) fails Mismatch {
  spec refusal = if fails problem { some(problem) } else { none }
  spec turn = Turn { before: old self, reply: issued, refusal }
  spec received = office.tickets_in(issued.range)
  spec capacity = smaller_capacity(issued, office.capacity)

  claim turn.follows_the_rules(self) and turn.names_nothing_held(self, office)

  // A shortfall that's over capacity is split. Any other is refused, unless what's named makes up
  // the difference.
  claim if turn.is_accepted() {
    turn.is_split(self) == (issued.count - received.size > capacity)
  }

  claim if turn.is_settled(self) { @accounts_for(issued, received, capacity) }

  // It only stops covering numbers that the elevator's span leaves out.
  claim every ticket: Ticket {
    if (old self).covers(ticket) and (issued.spans(ticket) or not issued.range.has(ticket)) {
      @covers(ticket)
    }
  }

  // A true summary keeps it on track, whenever and however often it arrives.
  claim every lost: List<Ticket> {
    if (old self).is_on_track(lost)
        and is_short_by(issued, received, those_in(issued.range, lost)) {
      (succeeds or fails :fewer_tickets(_)) and @is_on_track(lost)
    }
  }

  at = @place_for(issued) else return
  @check_count(at, issued.count)
  @accept(at, issued, office.compare_with(issued))
}

// Returns the place in the tree that a reply is for, or none if the reply is to be ignored.
inline fn Search.place_for(self, issued: Summary) -> Size? {
  claim (result is not none) == (issued.search_number == @number and @wants(issued.range))
  claim if result is some(at) {
    is_wanted_at(@tree, at, issued.range)
      and is_within(issued.range, @range())
      and (at == 0) == (issued.range == @range())
  } by {
    if result is some(at) { wanted_range_stands_alone(@tree, at) }
  }

  if issued.search_number != @number { return none }
  @find_wanted(issued.range)
}

// Finishes or splits a wanted branch, unless the reply would leave the split that it's in short.
inline fn Search.accept(edit self, at: Size, issued: Summary, take outcome: Outcome)
    fails Mismatch {
  spec refusal = if fails problem { some(problem) } else { none }
  spec turn = Turn { before: old self, reply: issued, refusal }

  proved require is_wanted_at(@tree, at, issued.range) and issued.search_number == @number
  proved require @loss_seen_in is none and issued.count >= @tree[at].count
  proved require match outcome {
    :missing(named) => is_rising(named) and every ticket in named { issued.range.has(ticket) }
    :split(parts) => is_split_of(issued, parts)
  }

  claim turn.follows_the_rules(self)
  claim succeeds or fails :fewer_tickets(_)
  claim if succeeds { turn.is_split(self) == (old outcome is :split(_)) }
  claim if succeeds and old outcome is :missing(named) {
    every ticket: Ticket {
      @has_named(ticket) == ((old self).has_named(ticket) or named.has(ticket))
    }
  }

  proof wanted_range_stands_alone(@tree, at)

  spec answer = outcome
  if @split_left_short(at, issued.count) is some(range) {
    proof shares_are_enough(@tree, at, issued.count)
    @refuse_as_fewer(range)
  }

  @tree[at].count = issued.count
  match take outcome {
    :missing(tickets) => {
      @tree[at].progress = :named(tickets)

      // Either way, it's still a tree.
      proof naming_keeps_the_tree(@tree, old @tree, at)
    }
    :split(parts) => {
      proof parts_are_in_order(issued, parts)
      add_parts(edit @tree, at, parts)
      proof splitting_keeps_the_tree(@tree, old @tree, at, parts)
      @wanted_count += parts.size
    }
  }

  @wanted_count -= 1

  // The range is no longer wanted, and any parts that take its place cover just the span.
  proof what_changed(@tree, old @tree, at, issued, answer)
  proof still_adds_up(@tree, old @tree, at, issued, answer)
  proof shares_after_reply(@tree, old @tree, at, issued, answer)
}

inline fn add_parts(edit tree: List<Branch>, at: Size, parts: [TicketRange]) {
  require at < tree.size, 0 < parts.size <= max_split_parts

  claim is_split_at(tree, old tree, at, parts) and tree[at].count == (old tree)[at].count
  claim tree.count(branch => branch.progress is :wanted)
    == (old tree).count(branch => branch.progress is :wanted)
      + parts.size
      - Int((old tree)[at].progress is :wanted)

  tree[at].progress = :split(Parts { start: tree.size, end: tree.size + parts.size })
  tree.reserve(parts.size)
  for range in parts {
    tree.push(Branch { range, progress: :wanted, count: 0, parent: at })
  }
}

// Returns the range's place in the tree, if it's wanted.
fn Search.find_wanted(self, range: TicketRange) -> Size? {
  claim terminates
  claim (result is not none) == @wants(range)
  claim if result is some(at) { at < @tree.size and is_wanted_at(@tree, at, range) }

  var at: Size = 0
  prove every i in 0..@tree.size { is_under(@tree, i, 0) } by { all_are_under_the_root(@tree, i) }
  while @tree[at].progress is :split(parts) {
    decreases @tree.size - at

    before = @tree[parts.start..parts.end].partition_point(part => part.range.last < range.first)
    prove every i in 0..@tree.size {
      if is_wanted_at(@tree, i, range) {
        parts.start + before < parts.end and is_under(@tree, i, parts.start + before)
      }
    } by {
      only_one_part_leads_there(@tree, at, i, parts.start + before)
    }

    at = parts.start + before
    if at == parts.end { return none }
  }

  prove every i in 0..@tree.size {
    if is_under(@tree, i, at) { i == at }
  } by {
    if i != at { toward_a_descendant(@tree, i, at) }
  }

  if @tree[at].progress is :wanted and @tree[at].range == range { at } else { none }
}

// Returns all the missing tickets in rising order, or none while a range is still wanted.
pub fn Search.missing(self) -> List<Ticket>? {
  claim (result is none) == any range: TicketRange { @wants(range) }
  claim if result is some(named) { is_rising(named) }

  // A day isn't called complete on fewer tickets than the elevator first said that it had issued.
  claim if result is not none { @finished_count() >= @first_count() } by {
    leaves_add_up(@tree, 0, 1)
  }

  claim every lost: List<Ticket> {
    if is_rising(lost) and @is_on_track(lost) and result is some(named) { named == lost }
  } by {
    if result is some(named) { same_rising_lists(named, lost) }
  }

  if @is_finished() { @named_so_far() } else { none }
}

inline fn Search.is_finished(self) -> Bool {
  claim result == not any range: TicketRange { @wants(range) }

  prove every branch in @tree { branch.progress is not :wanted or @wants(branch.range) }
  @wanted_count == 0
}

// Returns the tickets that are known to be missing, in rising order. There may be more.
pub fn Search.named_so_far(self) -> List<Ticket> {
  claim every ticket: Ticket { result.has(ticket) == @has_named(ticket) }
  claim is_rising(result)

  var named = List<Ticket>()
  @push_named(Parts { start: 0, end: 1 }, edit named)
  proof walk_of_whole_tree(@tree)
  proof named_in_order(@tree, leaves(@tree, 0, 1))
  named
}

// allow(deep-input): each level's ranges are half as wide, so there are at most 63.
fn Search.push_named(self, parts: Parts, edit named: List<Ticket>) {
  decreases max(@tree.size - parts.start, 0)
  proved require parts.end <= @tree.size
  claim terminates
  claim named == old named + named_among(@tree, leaves(@tree, parts.start, parts.end))

  for at in parts.start..parts.end {
    proof one_more_branch(@tree, parts.start, at)
    match @tree[at].progress {
      :wanted => {}
      :named(tickets) => named.extend(tickets)
      :split(inner) => @push_named(inner, edit named)
    }
  }
}
