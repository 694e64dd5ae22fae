// Why a search's tree has each number in at most one leaf, and a walk meets every leaf in order.

part of tickets

spec fn is_leaf(branch: Branch) -> Bool { branch.progress is not :split(_) }

spec fn is_within(inner: TicketRange, outer: TicketRange) -> Bool {
  outer.first <= inner.first and inner.last <= outer.last
}

spec fn is_wanted_at(tree: [Branch], at: Int, range: TicketRange) -> Bool {
  0 <= at < tree.size and tree[at].progress is :wanted and tree[at].range == range
}

spec fn is_part_of(tree: [Branch], at: Int, parent: Int) -> Bool {
  0 <= parent < at < tree.size
    and tree[parent].progress is :split(parts)
    and parts.start <= at < parts.end
}

spec fn are_side_by_side(tree: [Branch], start: Int, end: Int) -> Bool {
  0 <= start and end <= tree.size and every j in start..end {
    every i in start..j { tree[i].range.last < tree[j].range.first }
  }
}

spec fn is_sound_at(tree: [Branch], at: Int) -> Bool {
  opaque

  0 <= at < tree.size
    and (at == 0 or is_part_of(tree, at, tree[at].parent))
    and match tree[at].progress {
      :wanted => true
      :named(tickets) => is_rising(tickets)
        and every ticket in tickets { tree[at].range.has(ticket) }
      :split(parts) => at < parts.start
        and are_side_by_side(tree, parts.start, parts.end)
        and every i in parts.start..parts.end {
          tree[i].parent == at
            and is_within(tree[i].range, tree[at].range)
            and tree[i].range.size() < tree[at].range.size()
        }
    }
}

spec fn is_tree(tree: [Branch]) -> Bool {
  every at in 0..tree.size { is_sound_at(tree, at) }
}

spec fn is_under(tree: [Branch], at: Int, top: Int) -> Bool {
  decreases at

  at == top
    or 0 <= at < tree.size and 0 <= tree[at].parent < at and is_under(tree, tree[at].parent, top)
}

proof fn all_are_under_the_root(tree: [Branch], at: Int) {
  require is_tree(tree), 0 <= at < tree.size
  decreases at
  claim is_under(tree, at, 0)

  if at > 0 { all_are_under_the_root(tree, tree[at].parent) }
}

// The part of `top` that leads to a branch under it.
spec fn toward(tree: [Branch], at: Int, top: Int) -> Int {
  decreases at

  if 0 <= at < tree.size and 0 <= tree[at].parent < at and tree[at].parent != top {
    toward(tree, tree[at].parent, top)
  } else {
    at
  }
}

proof fn toward_a_descendant(tree: [Branch], at: Int, top: Int) {
  require is_tree(tree), is_under(tree, at, top), at != top
  decreases at

  spec part = toward(tree, at, top)
  claim is_part_of(tree, part, top)
    and is_under(tree, at, part)
    and is_within(tree[at].range, tree[part].range)

  if tree[at].parent != top { toward_a_descendant(tree, tree[at].parent, top) }
}

proof fn only_one_part_leads_there(tree: [Branch], top: Int, at: Int, part: Int) {
  require is_tree(tree),
    0 <= top < tree.size,
    0 <= at < tree.size,
    is_leaf(tree[at]),
    is_under(tree, at, top)
  require tree[top].progress is :split(parts)
    and 0 <= parts.start <= part <= parts.end <= tree.size
    and (part == parts.start or tree[part - 1].range.last < tree[at].range.first)
    and (part == parts.end or tree[part].range.last >= tree[at].range.first)
  claim is_part_of(tree, part, top) and is_under(tree, at, part)

  toward_a_descendant(tree, at, top)
}

// The places of the leaves under the branches from `start` up to `end`, in the order of a walk.
spec fn leaves(tree: [Branch], start: Int, end: Int) -> [Int] {
  decreases (max(tree.size - start, 0), max(end - start, 0))

  if not 0 <= start < end <= tree.size { return [] }
  leaves(tree, start, end - 1)
    + if tree[end - 1].progress is :split(parts) and parts.start >= end {
      leaves(tree, parts.start, parts.end)
    } else {
      [end - 1]
    }
}

spec fn are_leaves_in_order(tree: [Branch], places: [Int]) -> Bool {
  (every at in places { 0 <= at < tree.size and is_leaf(tree[at]) }) and every j in 0..places.size {
    every i in 0..j { tree[places[i]].range.last < tree[places[j]].range.first }
  }
}

proof fn walk_is_in_order(tree: [Branch], start: Int, end: Int, low: Int, high: Int) {
  require is_tree(tree), are_side_by_side(tree, start, end)
  require every i in start..end { low <= tree[i].range.first and tree[i].range.last <= high }
  decreases (max(tree.size - start, 0), max(end - start, 0))
  claim are_leaves_in_order(tree, leaves(tree, start, end))
  claim every at in leaves(tree, start, end) {
    low <= tree[at].range.first and tree[at].range.last <= high
  }

  if start < end {
    last = tree[end - 1]
    walk_is_in_order(tree, start, end - 1, low, last.range.first - 1)
    if last.progress is :split(parts) {
      walk_is_in_order(tree, parts.start, parts.end, last.range.first, last.range.last)
    }
  }
}

proof fn walk_meets_leaf(tree: [Branch], start: Int, end: Int, top: Int, at: Int) {
  require is_tree(tree), 0 <= start <= top < end <= tree.size, 0 <= at < tree.size
  require is_leaf(tree[at]), is_under(tree, at, top)
  decreases (max(tree.size - start, 0), max(end - start, 0))
  claim leaves(tree, start, end).has(at)

  if top < end - 1 {
    walk_meets_leaf(tree, start, end - 1, top, at)
  } else if at != top {
    toward_a_descendant(tree, at, top)
    if tree[top].progress is :split(parts) {
      walk_meets_leaf(tree, parts.start, parts.end, toward(tree, at, top), at)
    }
  }
}

proof fn walk_of_whole_tree(tree: [Branch]) {
  require is_tree(tree), tree.size > 0
  claim are_leaves_in_order(tree, leaves(tree, 0, 1)) by {
    walk_is_in_order(tree, 0, 1, 0, max_ticket)
  }

  claim every at, branch in tree {
    if is_leaf(branch) { leaves(tree, 0, 1).has(at) }
  } by {
    all_are_under_the_root(tree, at)
    walk_meets_leaf(tree, 0, 1, 0, at)
  }
}

proof fn leaves_are_apart(tree: [Branch], i: Int, j: Int) {
  require is_tree(tree),
    0 <= i < tree.size,
    0 <= j < tree.size,
    i != j,
    is_leaf(tree[i]),
    is_leaf(tree[j])
  claim tree[i].range.last < tree[j].range.first or tree[j].range.last < tree[i].range.first

  walk_of_whole_tree(tree)
}

spec fn wanted_at(tree: [Branch], at: Int) -> [TicketRange] {
  if tree.get(at) is some(branch) and branch.progress is :wanted { [branch.range] } else { [] }
}

spec fn named_at(tree: [Branch], at: Int) -> [Ticket] {
  if tree.get(at) is some(branch) and branch.progress is :named(tickets) { tickets } else { [] }
}

spec fn wanted_among(tree: [Branch], places: [Int]) -> [TicketRange] {
  places.flat_map(at => wanted_at(tree, at))
}

spec fn named_among(tree: [Branch], places: [Int]) -> [Ticket] {
  places.flat_map(at => named_at(tree, at))
}

proof fn one_more_branch(tree: [Branch], start: Int, at: Int) {
  require is_tree(tree), 0 <= start <= at < tree.size

  spec (earlier, all) = (leaves(tree, start, at), leaves(tree, start, at + 1))
  claim if tree[at].progress is :split(parts) {
    at < parts.start
      and parts.end <= tree.size
      and wanted_among(tree, all)
        == wanted_among(tree, earlier) + wanted_among(tree, leaves(tree, parts.start, parts.end))
      and named_among(tree, all)
        == named_among(tree, earlier) + named_among(tree, leaves(tree, parts.start, parts.end))
  } else {
    wanted_among(tree, all) == wanted_among(tree, earlier) + wanted_at(tree, at)
      and named_among(tree, all) == named_among(tree, earlier) + named_at(tree, at)
  }
}

proof fn wanted_in_order(tree: [Branch], places: [Int]) {
  require are_leaves_in_order(tree, places)
  decreases places.size
  claim every range: TicketRange {
    wanted_among(tree, places).has(range) == any at in places { is_wanted_at(tree, at, range) }
  }

  claim are_in_order(wanted_among(tree, places))

  if places.last() is some(last) { wanted_in_order(tree, places[..places.size - 1]) }
}

proof fn named_in_order(tree: [Branch], places: [Int]) {
  require is_tree(tree), are_leaves_in_order(tree, places)
  decreases places.size
  claim every ticket: Ticket {
    named_among(tree, places).has(ticket) == any at in places { named_at(tree, at).has(ticket) }
  }

  claim is_rising(named_among(tree, places))

  if places.last() is some(last) {
    named_in_order(tree, places[..places.size - 1])
    prove named_among(tree, places)
      == named_among(tree, places[..places.size - 1]) + named_at(tree, last)
    prove every at in places {
      every ticket in named_at(tree, at) { tree[at].range.has(ticket) }
    } by {
      unfold is_sound_at(tree, at)
    }
  }
}

// Whether the tree still has the earlier one's branches, apart from one's progress and count.
spec fn keeps_all_but(tree: [Branch], before: [Branch], at: Int) -> Bool {
  0 <= at < before.size <= tree.size and every i in 0..before.size {
    tree[i].range == before[i].range
      and tree[i].parent == before[i].parent
      and (i == at
        or identical(tree[i].progress, before[i].progress) and tree[i].count == before[i].count)
  }
}

proof fn naming_keeps_the_tree(tree: [Branch], before: [Branch], at: Int) {
  require is_tree(before),
    keeps_all_but(tree, before, at),
    is_leaf(before[at]),
    tree.size == before.size
  require tree[at].progress is :named(tickets)
    and is_rising(tickets)
    and every ticket in tickets { tree[at].range.has(ticket) }
  claim every i in 0..tree.size { is_sound_at(tree, i) }
}

spec fn is_new_part(branch: Branch, range: TicketRange, parent: Int) -> Bool {
  branch.range == range
    and branch.progress is :wanted
    and branch.count == 0
    and branch.parent == parent
}

spec fn is_split_at(tree: [Branch], before: [Branch], at: Int, ranges: [TicketRange]) -> Bool {
  keeps_all_but(tree, before, at)
    and tree.size == before.size + ranges.size
    and tree[at].progress is :split(parts)
    and parts.start == before.size
    and parts.end == tree.size
    and every i in before.size..tree.size { is_new_part(tree[i], ranges[i - before.size], at) }
}

proof fn parts_are_in_order(issued: Summary, parts: [TicketRange]) {
  require is_split_of(issued, parts)
  claim are_in_order(parts) and every part in parts {
    is_within(part, issued.range) and part.size() < issued.range.size()
  }

  claim every ticket: Ticket {
    if issued.spans(ticket) {
      any part in parts { part.has(ticket) }
    }
  }
}

proof fn splitting_keeps_the_tree(tree: [Branch], before: [Branch], at: Int, parts: [TicketRange]) {
  require is_tree(before), is_split_at(tree, before, at, parts), is_leaf(before[at])
  require are_in_order(parts),
    every part in parts {
      is_within(part, before[at].range) and part.size() < before[at].range.size()
    }

  claim every i in 0..tree.size { is_sound_at(tree, i) }
}

spec fn is_answered_at(
  tree: [Branch],
  before: [Branch],
  at: Int,
  issued: Summary,
  outcome: Outcome,
) -> Bool {
  is_tree(before)
    and is_wanted_at(before, at, issued.range)
    and keeps_all_but(tree, before, at)
    and match outcome {
      :missing(named) =>
        tree.size == before.size and tree[at].progress is :named(tickets) and tickets == named
      :split(parts) => is_split_at(tree, before, at, parts) and is_split_of(issued, parts)
    }
}

proof fn what_changed(
  tree: [Branch],
  before: [Branch],
  at: Int,
  issued: Summary,
  outcome: Outcome,
) {
  require is_answered_at(tree, before, at, issued, outcome)
  claim every i in 0..tree.size { not is_wanted_at(tree, i, issued.range) } by {
    if i != at and i < before.size { leaves_are_apart(before, i, at) }
  }

  claim every ticket: Ticket {
    if outcome is :split(_) and issued.spans(ticket) {
      any i in before.size..tree.size { tree[i].progress is :wanted and tree[i].range.has(ticket) }
    }
  } by {
    if outcome is :split(parts) {
      parts_are_in_order(issued, parts)
      if parts.find_where(part => part.has(ticket)) is some(nth) {
        prove is_new_part(tree[before.size + nth], parts[nth], at)
      }
    }
  }
}

proof fn wanted_range_stands_alone(tree: [Branch], at: Int) {
  require is_tree(tree), 0 <= at < tree.size, is_leaf(tree[at])

  spec range = tree[at].range
  claim is_within(range, tree[0].range) by {
    all_are_under_the_root(tree, at)
    if at > 0 { toward_a_descendant(tree, at, 0) }
  }

  claim every i in 0..tree.size { i == at or tree[i].range != range } by {
    if tree[i].range == range { only_a_leaf_is_within_it(tree, at, i) }
  }

  claim every i in 0..tree.size {
    if i != at and is_leaf(tree[i]) {
      tree[i].range.last < range.first or range.last < tree[i].range.first
    }
  } by {
    leaves_are_apart(tree, i, at)
  }
}
