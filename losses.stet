// Notices when an elevator has lost tickets, from the counts in its summaries.
//
// Each branch of a search keeps a count, and the replies that take its place have to add up to at
// least that. For a wanted branch that's its own reply, and for a split it's those for its parts.

part of tickets

// Once all of a split's parts are answered, they count at least as many tickets as it did.
spec fn adds_up(tree: [Branch], at: Int) -> Bool {
  opaque

  0 <= at < tree.size and match tree[at].progress {
    :wanted => at == 0 or tree[at].count == 0
    :named(_) => true
    :split(parts) => total_count(tree, parts.start, parts.end) >= tree[at].count
      or any i in parts.start..min(parts.end, tree.size) { tree[i].progress is :wanted }
  }
}

spec fn total_count(tree: [Branch], start: Int, end: Int) -> Int {
  if 0 <= start <= end <= tree.size { tree[start..end].sum(branch => branch.count) } else { 0 }
}

// Whether it has accepted a reply for the range that counted this many tickets.
pub spec fn Search.has_counted(self, range: TicketRange, count: Int) -> Bool {
  any branch in @tree {
    branch.progress is not :wanted and branch.range == range and branch.count == count
  }
}

// How many tickets its first reply counted. Until there is one, it's the count of an opening
// summary that went unused, or 0.
pub spec fn Search.first_count(self) -> Int { @tree[0].count }

// How many tickets the replies for its finished ranges counted.
pub spec fn Search.finished_count(self) -> Int { count_among(@tree, leaves(@tree, 0, 1)) }

// Whether its split of the range is of no more than these tickets, and each part that's been
// answered has counted at least its share of them.
pub spec fn Search.finds_none_gone(self, range: TicketRange, tickets: [Ticket]) -> Bool {
  has_shares_in(@tree, range, tickets)
}

pub spec fn share_of(range: TicketRange, tickets: [Ticket]) -> Int {
  tickets.count(ticket => range.first <= ticket <= range.last)
}

// Refuses a wanted reply if the search has already seen a loss, or if the reply counts fewer than
// its branch does. This comes before the reply is compared, so it doesn't matter what else it says.
inline fn Search.check_count(edit self, at: Size, count: Int) fails Mismatch {
  proved require at < @tree.size and @tree[at].progress is :wanted

  if @loss_seen_in is some(range) { @refuse_as_fewer(range) }
  if count < @tree[at].count { @refuse_as_fewer(@tree[at].range) }
}

// Always fails, and remembers the loss, so that the search never finishes.
inline fn Search.refuse_as_fewer(edit self, range: TicketRange) fails Mismatch {
  proved require @wanted_count > 0

  @loss_seen_in = range
  fail :fewer_tickets(range)
}

// Returns the range of the split that the wanted branch is a part of, if it's the last part to be
// answered and this count would leave them short. `accept` asks this after the reply has been
// compared, so a refusal as not a subset comes first.
fn Search.split_left_short(self, at: Size, count: Int) -> TicketRange? {
  proved require at < @tree.size and @tree[at].progress is :wanted and count >= 0
  claim terminates
  claim (result is not none) == is_left_short(@tree, at, count)
  claim if result is some(range) { range == @tree[@tree[at].parent].range }

  if at == 0 { return none }
  whole = @tree[@tree[at].parent]
  :split(parts) = whole.progress else never

  // Replies tend to come in rising order, so going backward soon meets a part that's wanted.
  var uncounted = whole.count - count
  for i in reverse parts.start..parts.end {
    // The branch at `at` is still wanted, so it adds nothing to the total.
    invariant uncounted == whole.count - count - total_count(@tree, i, parts.end)

    if uncounted <= 0 or i != at and @tree[i].progress is :wanted { return none }
    uncounted -= @tree[i].count
  }

  if uncounted > 0 { whole.range } else { none }
}
