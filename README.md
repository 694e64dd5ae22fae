# tickets

Names the scale tickets that an elevator issued and head office never received, without sending the list. A two-way search also names the office's *strays*, which are tickets that the elevator doesn't have.

Each end keeps running sums of its ticket numbers raised to the powers 1, 2, 3 and so on, modulo a prime. The office subtracts its sums from the elevator's, and gets a polynomial whose roots are the missing numbers. You choose the *capacity*, which is how many tickets one summary can name. A summary takes 55 bytes, 8 more for each ticket of capacity, and 8 for a search's number if it has one. If more are missing than the capacity, the day is split into smaller ranges.

## Using it

Add the package with `stet add DIR coop/tickets`, where DIR is this folder.

```stet
import coop/tickets { Ledger, Search, Summary }

fn main() {
  // Each end keeps a ledger for each elevator and day. These have a capacity of 4.
  var elevator = Ledger.new(4), office = Ledger.new(4)
  for ticket in 1001..=1200 {
    _ = elevator.record(ticket)
    if ticket % 37 != 0 { _ = office.record(ticket) }
  }

  // Each search needs a fresh number, such as the next from a counter that the office saves.
  var search = Search.new(number: 1)
  while search.missing() is none {
    for range in search.wanted() {
      // In real use, the range, the number and the reply go over your link.
      reply = elevator.summary(range).for_search(search.number).to_bytes()
      search.receive(Summary.from_bytes(reply), office)
    }
  }

  Console.print("{search.named_so_far()}")  // [1036, 1073, 1110, 1147, 1184]
}
```

Give each search a fresh number, from 0 to `max_ticket`, and have the elevator put each request's number on its reply. A search takes only replies with its own number, or with none if it has none, and ignores the rest. **A search without a number can't tell an old reply from a new one,** and nor can one whose number was used before, so a late reply can have it say that nothing is missing when tickets are.

demo/main.stet is a longer day, with an outage. Build it with `stet build demo/main.stet -o tmp/demo`.

| Call | What it does |
|-|-|
| `Ledger.new(capacity)` | Starts a day, in memory only. The capacity is from 1 to 65,535. If the two ends differ, the smaller counts. |
| `ledger.record(ticket)` | Records a ticket, or returns false if it's a repeat. `has(ticket)` looks one up. |
| `TicketRange.of(first, last)` | Makes a range from any two integers. It's none if either isn't a ticket number, or if the first is above the last. |
| `ledger.summary(range)` | Sums up a range, or the whole day if you leave that out. |
| `summary.for_search(number)` | Returns the summary with a search's number on it, or with none. `summary.search_number` reads it, and `compare` ignores it. |
| `summary.to_bytes()`, `Summary.from_bytes(bytes)` | Write and read the format at the top of wire.stet. Reading fails with `Unreadable`. |
| `Search.new(range, number)` | Starts the office's search of a range, or of the whole day. `search.number` reads its number, if you gave it one. |
| `search.wanted()` | Lists the ranges to ask the elevator for. Each is two numbers, `first` and `last`. |
| `search.receive(summary, office)` | Names or splits one range. Replies may be lost, repeated or out of order, so just ask again for what's still wanted. |
| `search.missing()` | Returns the missing tickets, or none until the search is done. `named_so_far()` doesn't wait. |

If you store the tickets yourself, you don't need a ledger. Keep a `Summary.new(capacity, range)`, and give it tickets with `add` or `add_all`. Those can't notice a repeat, so it's your job to add each ticket exactly once. Or make one with `Summary.of(tickets, capacity, range)`, which counts each ticket once, however often it's listed. A summary passes over tickets that are outside its range. `compare(issued, received)` then returns `:missing(tickets)` or `:split(ranges)`. It has no ledger to look in, so it can name a ticket that the office has, if the elevator added that ticket twice. A search never names that ticket. It refuses such a summary, or splits it and believes its count, so that true replies for the parts may be refused as `:fewer_tickets`.

- A ticket is any number from 0 to `max_ticket`, which has 19 digits. They needn't be consecutive. Check one from outside with `Ticket.of(number)`, and a search's number with `SearchNumber.of(number)`.
- **At the elevator, check each request** with `TicketRange.of(first, last)`, as well as its search's number, and don't reply if either is none. The office will ask again. Writing `TicketRange { first, last }` panics if a damaged request has its first number above its last.
- If the office has a ticket that the elevator's summary lacks, a `Search` and `compare` fail with `:not_a_subset(range)`. That may only mean that a new ticket overtook the summary, which can happen to every reply while the elevator is still weighing. If a fresh summary is refused when its range has had no new tickets, the office probably has a stray, and asking again won't help. A two-way search copes with both.
- The replies for a split's parts have to count at least as many tickets as the summary that was split. If the last of them would leave them short, `receive` fails with `:fewer_tickets(range)`, where the range is the one that was split. The elevator has lost tickets. A loss before the first summary, or one that new tickets make up for, can go unseen.
- **After `:fewer_tickets`, a search never finishes,** so stop asking, restore the elevator's ledger, and start a new search. Each later reply that has its number and is for a wanted range is refused in the same way, for the same range, whatever it holds. Other replies are still ignored, and `wanted()` and `named_so_far()` stay as they were. `:not_a_subset` doesn't end a search.
- A summary doesn't say which elevator or day it's from, and its checksum catches accidents but not forgery. Those are your link's jobs.

## Restoring a ledger after a restart

**A ledger is only in memory, so a restart loses it, and no reply can show that.** If an elevator carries on with a new ledger, its earlier tickets that the office has look like strays, and those that were lost are never named. If the office does, tickets that it had are named as missing, and its earlier strays are overlooked.

- Each end must store its tickets itself. This package saves nothing.
- The elevator must store a ticket before it sends it, or any summary that counts it.
- After a restart, each end must record all of its stored tickets again, before it replies or searches. Order and repeats make no difference.

```stet
import coop/tickets { Ledger, Ticket }

// `stored` is every ticket that this end has stored for the elevator and day.
fn restored(stored: [Ticket]) -> Ledger {
  var ledger = Ledger.new(4)
  for ticket in stored { _ = ledger.record(ticket) }
  ledger
}
```

A search is only in memory too, so after the office restarts, start a new one with a fresh number.

## Naming strays too

A `TwoWaySearch` names the missing tickets and the strays, and can run while the elevator is weighing. The elevator replies just as it does to an ordinary search.

```stet
import coop/tickets { Ledger, Summary, TwoWaySearch }

fn main() {
  var elevator = Ledger.new(4), office = Ledger.new(4)
  for ticket in 1001..=1200 {
    _ = elevator.record(ticket)
    if ticket % 37 != 0 { _ = office.record(ticket) }
  }

  // One of yesterday's tickets was filed under today.
  _ = office.record(990)

  // The number is required, and has to be a fresh one.
  var search = TwoWaySearch.new(office, number: 2), next_ticket = 1201
  while not search.wanted().is_empty() {
    for range in search.wanted() {
      reply = elevator.summary(range).for_search(search.number).to_bytes()

      // Another truck is weighed, and its ticket overtakes the reply.
      _ = elevator.record(next_ticket)
      _ = office.record(next_ticket)
      next_ticket += 1

      search.receive(Summary.from_bytes(reply), office)
    }
  }

  if search.missing() is some(missing) and search.strays() is some(strays) {
    Console.print("{missing}")  // [1036, 1073, 1110, 1147, 1184]
    Console.print("{strays}")  // [990]
  }
}
```

| Call | What it does |
|-|-|
| `TwoWaySearch.new(office, number, range)` | Starts a search of a range, or of the whole day. It keeps a copy of the office's ledger as it is now. |
| `search.number`, `wanted()`, `missing()`, `named_so_far()` | Do what an ordinary search's do. |
| `search.receive(summary, office)` | Settles or splits one range. Pass the same ledger, with whatever it has gained since. |
| `search.strays()` | Returns the tickets in the range that the office held when the search began and the elevator doesn't have, in rising order. It's none until the search is done. |

- A ticket that reaches the office after the search began is never that search's stray, and doesn't get a reply refused. If it's wrong, the next search names it.
- A reply's *span* runs from its lowest ticket to its highest. The reply settles its range if the tickets in its span that only it has, and those that only the office has when it arrives, are together within the capacity. Otherwise the range is split. The office's tickets outside the span use up no capacity, and an empty reply always settles its range.
- `:not_a_subset` means that no set of tickets could give the reply, as when one was added twice. Such a reply may be split instead, if its span has more numbers than the capacity, and then its span and count are believed. `:fewer_tickets` means what it does for an ordinary search, and no strays are given.

**Good tickets can look like strays,** since a stray is only a ticket that a reply lacked. Rule these out before you withhold payment:

- **The elevator sent a ticket before recording it.** Have it record each one first.
- **The elevator restarted, and didn't record its stored tickets again.** See "Restoring a ledger after a restart".
- **The elevator lost tickets unseen.** A loss before the first summary goes unseen, whether that's an opening summary or a reply, and so may one that new tickets make up for. If its ledger is empty from the start, every ticket at the office is a stray.
- **A search's number was used again.** A late reply to the earlier search lacks the tickets that were issued since.

Counts and power sums can't show that a two-way difference is over the capacity, so that rests on the summary's 64-bit sum of hashes. A *collision* is a larger difference that has the same count, span, sums and hashes as one that's within the capacity, and it would be taken for that one. By accident, that's about one in 2⁶⁴ of the replies whose sums already fit. It could be forged, and stopping that is your link's job.

## Starting from a summary that's already here

If an elevator sends a summary along with its tickets, unasked, start a two-way search with that *opening summary*. On most days, there's then nothing to ask for.

```stet
import coop/tickets { Ledger, Summary, TwoWaySearch }

fn main() {
  var elevator = Ledger.new(8), office = Ledger.new(8)
  for ticket in 1001..=1200 {
    _ = elevator.record(ticket)
    if ticket % 37 != 0 { _ = office.record(ticket) }
  }

  // This came with the tickets, so it has no search's number.
  opening = Summary.from_bytes(elevator.summary().to_bytes())

  // Nothing is wanted today, but on another day something may be.
  var search = TwoWaySearch.from_opening(office, number: 3, opening: opening)
  while not search.wanted().is_empty() {
    for range in search.wanted() {
      reply = elevator.summary(range).for_search(search.number).to_bytes()
      search.receive(Summary.from_bytes(reply), office)
    }
  }

  if search.missing() is some(missing) and search.strays() is some(strays) {
    Console.print("{missing}")  // [1036, 1073, 1110, 1147, 1184]
    Console.print("{strays}")  // []
  }
}
```

`TwoWaySearch.from_opening(office, number, opening)` never fails. The search's range is the summary's, the smaller capacity counts, and later replies need the search's number, which still has to be a fresh one.

The summary is older than the search, so a ticket that it lacks may just have been issued since. It never makes a stray of one, and leaves that to a fresh reply. The first row that fits applies:

| The opening summary | The search starts |
|-|-|
| Has a search's number, even this one's, or would be refused as a reply | With its whole range wanted, as `TwoWaySearch.new` would start it. The summary is *passed over*. |
| Has a span that leaves out one of the office's tickets in the range | With its whole range wanted. The first reply has to count at least as many tickets. |
| Is over the capacity | With the parts that a first reply would be split into. They have to count at least as many tickets. |
| Lacks one of the office's tickets in its span | With its whole range wanted. The first reply has to count at least as many tickets. |
| Has all of the office's tickets in the range | Finished, with the rest of the summary's tickets missing, and no strays |

A first reply that counts too few is refused as `:fewer_tickets`, for the search's range.

**An opening summary's count is believed,** unless it's passed over. If the summary is another day's, or had a ticket added twice, true replies may be refused as `:fewer_tickets`, so start a new search without it.

**A lost ticket that the opening summary doesn't count may wait for the next search.** So to close a day, use a summary that was made after the last truck, or start without one.

## Speed

The prime is 27 × 2⁵⁶ + 1. Newton's identities give the polynomial, and the tangent Graeffe method finds its roots (algebra/roots.stet). Ledgers are much quicker when tickets are nearly consecutive:

- A ledger keeps a bit for each number near its latest tickets (window.stet), and sums a whole run of them at once, by Faulhaber's formula (algebra/run_sums.stet). That takes a capacity of at most 1,024.
- A search tries the numbers that the office lacks as the polynomial's roots (gaps.stet). If there are too many of those, it calls `compare`.

These were measured on one core of a shared Xeon server with AVX-512. The harvest is bench/harvest.stet, and the rest are bench/main.stet.

| Job | Time |
|-|-|
| A harvest of 200 elevators for 30 days, which is 10 million tickets | 12 ms to record at both ends and 80 ms to search, in 1.1 MB. Without AVX-512, searching takes 110 ms. |
| Recording a ticket, at capacity 32 | Under 1 ns in that harvest, and 0.1 µs if a million come in no order |
| Finding 200 lost of 2,000, at capacity 32 | 35 µs, in 2 rounds and 4 KB of summaries |
| Finding 10,000 lost of a million, at capacity 32 | 3 ms, in 3 rounds and 293 KB of summaries |
| Finding 100 lost and 100 strays of 2,000, at capacity 32 | 0.6 ms, in 3 rounds and 4 KB of summaries |
| Finding 10,000 lost and 10,000 strays of a million, at capacity 32 | 130 ms, in 8 rounds and 467 KB of summaries |
| Naming 8, 32, 256 or 4,096 tickets with `compare` | 14 µs, 75 µs, 3 ms or 0.7 s |
| Naming 65,535 with `compare`, which is the most | About 3 minutes |

The time to name tickets grows with the square of their number, so a capacity of 16 to 64 suits most days.

A two-way search finds the strays' polynomial by the Berlekamp-Massey algorithm (algebra/signed_sums.stet), tries the office's tickets as its roots, and leaves the rest to `compare`. Each reply takes time in proportion to the office's tickets in its range times the capacity. When the two ends' counts are within the capacity of each other, they don't say how large the difference is, so a split has at most four parts, and the search takes more rounds. An opening summary with no number takes as long as a reply, even if it then goes unused.

`ledger.summary()` sums the latest tickets afresh on each call, up to about 4,000 of them, so call it when you need one and not after every ticket. Likewise, `wanted()` and `named_so_far()` go through the whole search, so in a large one, call them once a round and not after every reply. `Summary.of` sorts a copy of its list to find the repeats, so `add_all` is up to twice as quick if you know that there are none. A ledger takes 1 KB. Outside its window, it takes another 16 bytes or so for each block of 64 numbers that has a ticket.

## What's proved, checked and tested

The proofs cover the code that runs, at every capacity. A reader can skip the lemmas in proofs/ and algebra/, since `stet doc FILE --code` prints a file without its proofs.

Three limits apply throughout:
- **The proofs say what a call does if it returns.** That the root finder always returns, and doesn't panic or loop, is only tested. `compare` and both kinds of search use it.
- **A search is proved one reply at a time.** Each reply that's accepted is proved to narrow it, but that a whole search ends is only tested.
- **A rule marked † holds unless there's a collision** of the hashes, as described under "Naming strays too".

A summary is *true* if it counts each of the elevator's tickets in its range once, as they were when it was made. Its *span* runs from its lowest ticket to its highest.

**Proved:**
- **Ledgers.** A ledger holds just the tickets that it was given, and `record` returns false just for a repeat. Its summary of any range is true.
- **Ranges.** `TicketRange.of` never panics. It gives the range from its first number to its last if both are ticket numbers and are in order, and otherwise none.
- **Summaries.** `Summary.of`, `add` and `add_all` add just the tickets that are in range, and keep the capacity. `Summary.of` counts each once, so order and repeats make no difference. A new summary has no search's number, and `for_search` changes nothing but the number.
- **Bytes.** A summary takes 55 bytes, 8 more for each ticket of capacity, and 8 for a search's number, in the format in wire.stet. It reads back the same, unless tickets added twice have made its count larger than the prime. No other bytes are read as a summary, and bytes are refused as `:damaged` just when their checksum is absent or wrong.
- **Naming.** If the summaries are true and the office has a subset of the elevator's tickets, neither `compare` nor an ordinary search says `:not_a_subset`. If the office is short by no more than the capacity, their answer is exactly the missing tickets. `compare` fails with `:different_ranges` just when its summaries' ranges differ.
- **Splitting.** Unless they refuse a summary, `compare` and an ordinary search split it just when it counts more tickets than the office has, by more than the capacity. The parts cover its span with no gap or overlap, there are at most 256, and each is at most half as wide, rounded up.
- **Both kinds of search,** whatever replies arrive:
  - A reply is ignored if its number isn't the search's, or its range isn't in `wanted()`. One that's ignored, or refused as `:not_a_subset`, changes nothing.
  - A refusal as `:fewer_tickets` leaves what's wanted and named as it was. The search then never finishes, and refuses each reply that it doesn't ignore in the same way, for the same range.
  - A reply that's accepted finishes its range, or replaces it with ranges that cover its span and are at most half as wide, rounded up.
  - No ticket is named as missing twice, or when the office already has it.
  - Each accepted reply's count is kept, and no other count changes. Once a split's parts are all answered, their replies count at least as many tickets as the summary that was split. So a finished search has counted at least as many as its first reply did.
  - `missing()` gives an answer just when nothing is wanted, in rising order.
- **An ordinary search:**
  - Its wanted and finished ranges never overlap. They cover the search's range, apart from numbers outside the span of a summary that it accepted.
  - True replies to its own requests are never refused as `:fewer_tickets` if the elevator only gains tickets.
  - If the replies are true, the office has a subset, and the same tickets stay lost throughout, then any answer from `missing()` is exactly those tickets, however replies are lost, repeated or reordered.
- **A two-way search:**
  - Whatever replies arrive, a stray is in the search's range, and was held when the search began. `strays()` gives an answer just when nothing is wanted, in rising order with no repeats.
  - A true reply is never refused as `:not_a_subset`, or as `:fewer_tickets` if the elevator only gains tickets and its earlier summaries were true too.
  - A true reply that's accepted settles its range if the difference is within the capacity, and is otherwise split. †
  - A true reply never makes a stray of a ticket that the elevator had when it replied, whatever has reached the office since. †
  - If the replies are true and neither ledger changes, the two lists are exactly the missing tickets and the strays, however replies are lost, repeated or reordered. †
- **An opening summary:**
  - Whatever it says, starting never fails, makes no stray, and names no ticket that the office has.
  - If it has a number, or would be refused as a first reply, it's passed over, and the search is just what `TwoWaySearch.new` gives for its range. If that reply would make a stray, only its count is kept. Otherwise it does just what the reply would.
  - Unless it was passed over, a first reply that counts fewer tickets is refused as `:fewer_tickets`, and a finished search has counted at least as many, whatever replies arrived.
  - If it's true and the elevator only gains tickets, a true first reply is never refused.
  - If it's true and has no number, and the office has a subset of its tickets and is short by no more than the capacity, the search is finished at once. It names exactly the summary's tickets that the office lacks, and none that were issued since.
  - If it's true, no difference between it and the office is overlooked. A ticket that only it has is named or is in a wanted range, and one that only the office has is in a wanted range. †
- **Crashes.** No bytes can make `Summary.from_bytes` panic. No index, sum or conversion in the package can fail, apart from a summary's count after about 7 × 10¹⁸ additions.

**Checked on every call:**
- A range is only finished if the tickets that are named in it are all different, and they and the office's tickets together have the elevator's summary. That takes in the count, the span, the power sums and a 64-bit sum of hashes. So a stray ticket or a damaged summary could only get a wrong ticket named if the hashes matched by chance. This can't catch a summary that adds up but is of the wrong tickets, such as another day's, or in `compare`, one with a ticket added twice.
- A two-way search makes the same check, leaving out the office's tickets that are outside the span or that it found to be extra. It also checks that the missing and the extra ones are together within the capacity.
- Each root that the root finder proposes is checked as it's divided out. A wrong one would panic, and that's the package's only call of `panic`.

**Only tested:**
- That the root finder (`roots.find`) proposes only true roots, and enough of them to end. It's tested on true summaries, on made-up sums, and on polynomials with repeated roots or too few.
- That a whole search comes to an end, and that its splits never nest deeply enough to overflow the stack.
- That `compare` gives the same split whatever searches' numbers its summaries have, and that an ordinary search puts `:not_a_subset` before `:fewer_tickets` where both apply.
- That a two-way search with no strays asks for the ranges that an ordinary one would, and that a reply with a ticket added twice settles nothing.
- That a whole search from an opening summary, when the elevator has issued tickets since, ends with exactly the strays and names every lost ticket that the summary counts.
- That the checksum catches damage. Every cut and every flipped bit of a sample is refused.
- That the hash is SplitMix64's, that a split has two parts for each capacity's worth, and that a search tries the gaps before it falls back on `compare`.
- That the built program agrees. test/large.stet runs each way of summing, and a day of a million tickets. test/two_way.stet runs a million both ways, within 10 seconds, and again from opening summaries.

`stet add` counts 3 calls of `panic`, 3 guards and 3 loops, from a quicker look than `stet prove` takes. Those that remain after the proofs are the ones above, and a limit of 2⁴⁸ entries in the sorted map.
