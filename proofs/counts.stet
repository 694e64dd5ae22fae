// Why a split's parts never count fewer tickets than it did, and true replies always count enough.

part of tickets

spec fn count_among(tree: [Branch], places: [Int]) -> Int {
  places.sum(at => tree.get(at)?.count else 0)
}

proof fn leaves_add_up(tree: [Branch], start: Int, end: Int) {
  require is_tree(tree), 0 <= start <= end <= tree.size
  require every at in 0..tree.size { adds_up(tree, at) and tree[at].progress is not :wanted }
  decreases (max(tree.size - start, 0), max(end - start, 0))
  claim count_among(tree, leaves(tree, start, end)) >= total_count(tree, start, end)

  if start < end {
    leaves_add_up(tree, start, end - 1)
    if tree[end - 1].progress is :split(parts) { leaves_add_up(tree, parts.start, parts.end) }
  }
}

// Whether a reply with this count would be the last for a split's parts, and leave them short.
spec fn is_left_short(tree: [Branch], at: Int, count: Int) -> Bool {
  0 < at < tree.size
    and tree.get(tree[at].parent) is some(whole)
    and whole.progress is :split(parts)
    and parts.end <= tree.size
    and (every i in parts.start..parts.end { i == at or tree[i].progress is not :wanted })
    and total_count(tree, parts.start, parts.end) + count < whole.count
}

proof fn one_count_changes(tree: [Branch], before: [Branch], at: Int, start: Int, end: Int) {
  require keeps_all_but(tree, before, at), 0 <= start <= end <= before.size
  decreases end
  claim total_count(tree, start, end)
    == total_count(before, start, end)
      + if start <= at < end { tree[at].count - before[at].count } else { 0 }

  if start < end { one_count_changes(tree, before, at, start, end - 1) }
}

proof fn still_adds_up(
  tree: [Branch],
  before: [Branch],
  at: Int,
  issued: Summary,
  outcome: Outcome,
) {
  require is_answered_at(tree, before, at, issued, outcome), tree[at].count == issued.count
  require (every i in 0..before.size { adds_up(before, i) }),
    not is_left_short(before, at, issued.count)
  claim every i in 0..tree.size { adds_up(tree, i) } by {
    if i < before.size and before[i].progress is :split(parts) {
      one_count_changes(tree, before, at, parts.start, parts.end)
    }
  }
}

spec fn total_share(tree: [Branch], start: Int, end: Int, tickets: [Ticket]) -> Int {
  decreases end

  if not 0 <= start < end <= tree.size { return 0 }
  total_share(tree, start, end - 1, tickets) + share_of(tree[end - 1].range, tickets)
}

spec fn has_shares(tree: [Branch], at: Int, tickets: [Ticket]) -> Bool {
  opaque

  0 <= at < tree.size
    and tree[at].progress is :split(parts)
    and parts.end <= tree.size
    and total_share(tree, parts.start, parts.end, tickets) >= tree[at].count
    and every i in parts.start..parts.end {
      tree[i].progress is :wanted or tree[i].count >= share_of(tree[i].range, tickets)
    }
}

spec fn has_shares_in(tree: [Branch], range: TicketRange, tickets: [Ticket]) -> Bool {
  every at in 0..tree.size { tree[at].range != range or has_shares(tree, at, tickets) }
}

proof fn shares_of_tiles(tree: [Branch], start: Int, end: Int, tickets: [Ticket]) {
  require 0 <= start < end <= tree.size
  require every i in start + 1..end { tree[i].range.first == tree[i - 1].range.last + 1 }
  decreases end
  claim total_share(tree, start, end, tickets)
    >= tickets.count(ticket => tree[start].range.first <= ticket <= tree[end - 1].range.last)

  if start < end - 1 { shares_of_tiles(tree, start, end - 1, tickets) }
}

proof fn only_a_leaf_is_within_it(tree: [Branch], at: Int, other: Int) {
  require is_tree(tree), 0 <= at < tree.size, 0 <= other < tree.size, is_leaf(tree[at])
  require is_within(tree[other].range, tree[at].range)
  decreases tree.size - other
  claim other == at

  if tree[other].progress is :split(parts) {
    only_a_leaf_is_within_it(tree, at, parts.start)
  } else if other != at {
    leaves_are_apart(tree, at, other)
  }
}

proof fn new_split_has_shares(
  tree: [Branch],
  before: [Branch],
  at: Int,
  issued: Summary,
  outcome: Outcome,
  tickets: [Ticket],
) {
  require is_answered_at(tree, before, at, issued, outcome), tree[at].count == issued.count
  require outcome is :split(_), issued.is_of(tickets)
  claim has_shares(tree, at, tickets) by { shares_of_tiles(tree, before.size, tree.size, tickets) }

  claim every i in 0..tree.size { i == at or tree[i].range != issued.range } by {
    if i < before.size and before[i].range == issued.range {
      only_a_leaf_is_within_it(before, at, i)
    }
  }
}

proof fn counts_cover_shares(tree: [Branch], at: Int, start: Int, end: Int, tickets: [Ticket]) {
  require 0 <= start <= end <= tree.size, 0 <= at < tree.size
  require every i in start..end { i == at or tree[i].count >= share_of(tree[i].range, tickets) }
  decreases end
  claim total_share(tree, start, end, tickets)
    <= total_count(tree, start, end)
      + if start <= at < end { share_of(tree[at].range, tickets) } else { 0 }

  if start < end { counts_cover_shares(tree, at, start, end - 1, tickets) }
}

proof fn shares_are_enough(tree: [Branch], at: Int, count: Int) {
  require is_left_short(tree, at, count)

  spec whole = tree[at].parent
  claim every tickets: List<Ticket> {
    if has_shares(tree, whole, tickets) { count < share_of(tree[at].range, tickets) }
  } by {
    if tree[whole].progress is :split(parts) {
      counts_cover_shares(tree, at, parts.start, parts.end, tickets)
    }
  }
}

proof fn shares_after_reply(
  tree: [Branch],
  before: [Branch],
  at: Int,
  issued: Summary,
  outcome: Outcome,
) {
  require is_answered_at(tree, before, at, issued, outcome), tree[at].count == issued.count
  require is_tree(tree)
  claim every tickets: List<Ticket> {
    if outcome is :split(_) and issued.is_of(tickets) { has_shares_in(tree, issued.range, tickets) }
  } by {
    new_split_has_shares(tree, before, at, issued, outcome, tickets)
  }

  claim every split in 0..before.size {
    every tickets: List<Ticket> {
      if has_shares_in(before, before[split].range, tickets)
          and issued.count >= share_of(issued.range, tickets) {
        has_shares_in(tree, before[split].range, tickets)
      }
    }
  } by {
    prove every i in 0..tree.size {
      if tree[i].range == before[split].range { has_shares(tree, i, tickets) }
    } by {
      if i >= before.size { only_a_leaf_is_within_it(tree, i, split) }
    }
  }
}
