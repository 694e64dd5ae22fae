# tickets

Names the scale tickets that an elevator issued and head office never received, without sending the list.

Each end keeps running sums of its ticket numbers raised to the powers 1, 2, 3 and so on, modulo a prime. The office subtracts its sums from the elevator's, and gets a polynomial whose roots are the missing numbers. You choose the *capacity*, which is how many tickets one summary can name. A summary takes 55 bytes, and 8 more for each ticket of capacity. If more are missing than that, the day is split into smaller ranges.

## Using it

Add the package with `stet add DIR coop/tickets`, where DIR is this folder.

```stet
import coop/tickets { Ledger, Search, Summary }

fn main() {
  // Each end keeps a ledger for each elevator and day. These have a capacity of 4.
  var elevator = Ledger.new(4), office = Ledger.new(4)
  for ticket in 1001..=1200 {
    _ = elevator.record(ticket)
    if ticket % 37 != 0 { _ = office.record(ticket) }
  }

  var search = Search.new()
  while search.missing() is none {
    for range in search.wanted() {
      // In real use, the range and the reply go over your link.
      reply = elevator.summary(range).to_bytes()
      search.receive(Summary.from_bytes(reply), office)
    }
  }

  Console.print("{search.named_so_far()}")  // [1036, 1073, 1110, 1147, 1184]
}
```

demo/main.stet is a longer day, with an outage. Build it with `stet build demo/main.stet -o tmp/demo`.

| Call | What it does |
|-|-|
| `Ledger.new(capacity)` | Starts a day. The capacity is from 1 to 65,535. If the two ends differ, the smaller counts. |
| `ledger.record(ticket)` | Records a ticket, or returns false if it's a repeat. `has(ticket)` looks one up. |
| `ledger.summary(range)` | Sums up a range, or the whole day if you leave that out. |
| `summary.to_bytes()`, `Summary.from_bytes(bytes)` | Write and read the format at the top of wire.stet. Reading fails with `Unreadable`. |
| `Search.new(range)` | Starts the office's search of a range, or of the whole day. |
| `search.wanted()` | Lists the ranges to ask the elevator for. Each is two numbers, `first` and `last`. |
| `search.receive(summary, office)` | Names or splits one range. Replies may be lost, repeated or out of order, so just ask again for what's still wanted. |
| `search.missing()` | Returns the missing tickets, or none until the search is done. `named_so_far()` doesn't wait. |

If you store the tickets yourself, you don't need a ledger. Keep a `Summary.new(capacity, range)`, and `add` each ticket to it exactly once, or make one with `Summary.of(tickets, capacity, range)`. It passes over tickets that are outside its range. `compare(issued, received)` then returns `:missing(tickets)` or `:split(ranges)`.

- A ticket is any number from 0 to `max_ticket`, which has 19 digits. They needn't be consecutive. Check one from outside with `Ticket.of(number)`.
- If the office has a ticket that the elevator's summary lacks, `receive` and `compare` fail with `:not_a_subset(range)`. That may only mean that a new ticket overtook the summary, so ask once more. If it fails again, the office's records need a look, and asking won't help.
- A summary doesn't say which elevator or day it's from, and its checksum catches accidents but not forgery. Those are your link's jobs.

## Speed

The prime is 27 × 2⁵⁶ + 1. Newton's identities give the polynomial, and the tangent Graeffe method finds its roots (algebra/roots.stet). Ledgers are much quicker when tickets are nearly consecutive:

- A ledger keeps a bit for each number near its latest tickets (window.stet), and sums a whole run of them at once, by Faulhaber's formula (algebra/run_sums.stet). That takes a capacity of at most 1,024.
- A search tries the numbers that the office lacks as the polynomial's roots (gaps.stet). If there are too many of those, it calls `compare`.

These were measured on one core of a shared Xeon server with AVX-512. The harvest is bench/harvest.stet, and the rest are bench/main.stet.

| Job | Time |
|-|-|
| A harvest of 200 elevators for 30 days, which is 10 million tickets | 12 ms to record at both ends and 80 ms to search, in 1.1 MB. Without AVX-512, searching takes 110 ms. |
| Recording a ticket, at capacity 32 | Under 1 ns in that harvest, and 0.1 µs if a million come in no order |
| Finding 200 lost of 2,000, at capacity 32 | 35 µs, in 2 rounds and 4 KB of summaries |
| Finding 10,000 lost of a million, at capacity 32 | 3 ms, in 3 rounds and 293 KB of summaries |
| Naming 8, 32, 256 or 4,096 tickets with `compare` | 14 µs, 75 µs, 3 ms or 0.7 s |
| Naming 65,535 with `compare`, which is the most | About 3 minutes |

The time to name tickets grows with the square of their number, so a capacity of 16 to 64 suits most days.

`ledger.summary()` sums the latest tickets afresh on each call, up to about 4,000 of them, so call it when you need one and not after every ticket. A ledger takes 1 KB. Outside its window, it takes another 16 bytes or so for each block of 64 numbers that has a ticket.

## What's proved, checked and tested

**Proved,** for calls that return:
- If the office's count is short by more than the capacity, `compare` names no ticket. It splits, unless the summaries are of different ranges, or their counts or their lowest and highest tickets rule out a subset. It splits at no other time.
- A summary counts each ticket that `add` or `add_all` gives it in its range, and its span includes that ticket.
- A split, by `compare` or in a search, covers the elevator's span with no gap or overlap, and each part is at most half as wide, rounded up.
- A summary's bytes number 55 plus 8 times its capacity, and `add` and `add_all` don't change its capacity.
- A reply that's refused, or that a search doesn't find among its wanted ranges, leaves the search as it was. Finding it is only tested.

It's also proved that no bytes can make `Summary.from_bytes` panic.

**Checked on every call:** tickets are only named if they and the office's tickets together have the elevator's summary. That takes in the count, the span, the power sums and a 64-bit sum of hashes. So a stray ticket could only cause a wrong answer if the hashes matched by chance.

**Only tested:**
- That exactly the missing tickets are named when the shortfall is within capacity. The arithmetic, the power sums and the roots are tested against plain versions, and `compare` on generated sets and on every pair of sets of six tickets.
- That a ledger's summary is the one that `Summary.of` would make, and that a search names, splits or refuses a range just as `compare` would. Both have faster code of their own, so the proofs about `add`, `add_all` and when `compare` splits don't cover them.
- That finding roots comes to an end, and that `compare` doesn't panic.
- That a summary reads back the same, and that a damaged one is refused.
- That a ledger counts a ticket once, and that a whole search ends with the right answer, over a link that loses, repeats and reorders replies. test/large.stet runs a day of a million tickets.
