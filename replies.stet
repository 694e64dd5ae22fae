// The rules that both kinds of search follow when a reply arrives. Each `receive` claims them all,
// and then adds the rules of its own kind. Nothing in this file runs.

part of tickets

// One call of `receive`. `refusal` is none unless it failed. Each rule is also given the search as
// it is after the call.
spec data Turn { before: Search, reply: Summary, refusal: Mismatch? }

spec fn Turn.is_wanted(self) -> Bool {
  @reply.search_number == @before.number and @before.wants(@reply.range)
}

spec fn Turn.is_accepted(self) -> Bool { @is_wanted() and @refusal is none }

spec fn Turn.is_split(self, after: Search) -> Bool {
  @is_accepted() and after.has_split(@reply.range)
}

// Whether the reply was accepted and finished its range.
spec fn Turn.is_settled(self, after: Search) -> Bool { @is_accepted() and not @is_split(after) }

// The range for which the reply was refused as fewer tickets, if it was.
spec fn Turn.loss(self) -> TicketRange? {
  if @refusal is some(:fewer_tickets(range)) { range } else { none }
}

// Whether it's a first reply that counts fewer tickets than an opening summary that went unused.
spec fn Turn.is_below_opening(self) -> Bool {
  @is_wanted() and @reply.range == @before.range() and @reply.count < @before.first_count()
}

// These hold whatever the reply says.
spec fn Turn.follows_the_rules(self, after: Search) -> Bool {
  @changes_only_if_accepted(after)
    and @remembers_a_loss(after)
    and @narrows_the_search(after)
    and @keeps_its_splits(after)
    and @keeps_its_names(after)
    and @keeps_its_counts(after)
    and @holds_to_the_opening_count(after)
    and @has_grounds_for_a_loss(after)
    and @sees_no_false_loss(after)
}

// A reply that isn't wanted is ignored, and not refused. A refusal changes nothing but what the
// search remembers of a loss, and no reply changes its number or its range.
spec fn Turn.changes_only_if_accepted(self, after: Search) -> Bool {
  (@is_wanted() or @refusal is none)
    and (@is_accepted() or identical(after, Search { ..@before, loss_seen_in: after.loss_seen_in }))
    and after.number == @before.number
    and after.range() == @before.range()
}

// A refusal as fewer tickets is remembered, and is then repeated for each wanted reply.
spec fn Turn.remembers_a_loss(self, after: Search) -> Bool {
  after.loss_seen_in == (@loss() else @before.loss_seen_in)
    and if @is_wanted() and @before.loss_seen_in is some(range) { @loss() == range }
}

// An accepted reply's range is done with, unless it's split. Then the numbers in its span are still
// awaited, in ranges that are at most half as wide, rounded up.
spec fn Turn.narrows_the_search(self, after: Search) -> Bool {
  whole = @reply.range
  if @is_accepted() {
    not after.wants(whole)
      and (every ticket: Ticket {
        after.awaits(ticket)
          == if whole.has(ticket) {
            @is_split(after) and @reply.spans(ticket)
          } else {
            @before.awaits(ticket)
          }
      })
      and every part: TicketRange {
        if after.wants(part) and not @before.wants(part) {
          @is_split(after) and part.size() < whole.size() and 2 * part.size() <= whole.size() + 1
        }
      }
  }
}

// No split is undone, and only the reply's own range can be newly split.
spec fn Turn.keeps_its_splits(self, after: Search) -> Bool {
  not (@is_accepted() and @before.has_split(@reply.range)) and every range: TicketRange {
    after.has_split(range)
      == (@before.has_split(range) or @is_split(after) and range == @reply.range)
  }
}

// No name is ever taken back, and only a reply that settles its range adds any.
spec fn Turn.keeps_its_names(self, after: Search) -> Bool {
  every ticket: Ticket {
    if @before.has_named(ticket) or not @is_settled(after) {
      after.has_named(ticket) == @before.has_named(ticket)
    }
  }
}

// An accepted reply's count is kept, and no other count changes.
spec fn Turn.keeps_its_counts(self, after: Search) -> Bool {
  every range: TicketRange {
    every count: Int {
      after.has_counted(range, count)
        == (@before.has_counted(range, count)
          or @is_accepted() and range == @reply.range and count == @reply.count)
    }
  }
}

// A first reply has to count as many tickets as the opening summary did, and only a first reply
// replaces that count.
spec fn Turn.holds_to_the_opening_count(self, after: Search) -> Bool {
  is_first = @is_accepted() and @reply.range == @before.range()
  (if @is_below_opening() and @before.loss_seen_in is none { @loss() == @reply.range })
    and after.first_count() == (if is_first { @reply.count } else { @before.first_count() })
    and after.first_count() >= @before.first_count()
}

// A refusal as fewer tickets is for a split, for the opening summary's count, or a repeat.
spec fn Turn.has_grounds_for_a_loss(self, after: Search) -> Bool {
  if @loss() is some(range) {
    after.has_split(range) or @is_below_opening() or @before.loss_seen_in == range
  }
}

// An elevator that only gains tickets is never said to have fewer. Each reply for a split's parts
// is made after the summary that was split, so it counts all of that one's tickets in its range.
spec fn Turn.sees_no_false_loss(self, after: Search) -> Bool {
  every tickets: List<Ticket> {
    (if @is_split(after) and @reply.is_of(tickets) { after.finds_none_gone(@reply.range, tickets) })
      and every range: TicketRange {
        if @before.has_split(range)
            and @before.finds_none_gone(range, tickets)
            and @reply.count >= share_of(@reply.range, tickets)
            and @before.loss_seen_in != range {
          after.finds_none_gone(range, tickets) and @loss() != range
        }
      }
  }
}

// Whatever the reply says, the office is never sent looking for a ticket that it has.
spec fn Turn.names_nothing_held(self, after: Search, office: Ledger) -> Bool {
  every ticket: Ticket {
    if after.has_named(ticket) and not @before.has_named(ticket) {
      @reply.range.has(ticket) and not office.holds(ticket)
    }
  }
}
