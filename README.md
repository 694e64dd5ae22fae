# tickets

This package names the scale tickets that an elevator issued and head office never received, without sending the list. It can also name the office's *strays*, which are tickets that the elevator doesn't have.

Each end records its tickets in a *ledger*. The elevator sends a *summary*, which has the sums of its ticket numbers raised to the powers 1, 2, 3 and so on, modulo a prime. The office subtracts its own sums, and gets a polynomial whose roots are the missing numbers. You choose the *capacity*, which is how many tickets one summary can name, and 16 to 64 suits most days. If more are missing, a *search* splits the day into smaller ranges and asks again.

## Which search to choose

- Choose **`Search`**, the ordinary search, if the elevator has stopped weighing and the office has no strays. It's the quicker one, but it refuses any reply that lacks one of the office's tickets.
- Choose **`TwoWaySearch`** if the elevator may still be weighing, or if there may be strays. It names both the missing tickets and the strays.

The elevator replies to both in the same way. Read [How you could get a wrong answer](#how-you-could-get-a-wrong-answer) before you rely on either.

## Finding the missing tickets

Add the package with `stet add DIR coop/tickets`, where DIR is this folder. Then run this with `stet run`.

```stet
import coop/tickets { Ledger, Search, Summary }

fn main() {
  // Each end keeps a ledger for each elevator and day. These have a capacity of 4.
  var elevator = Ledger.new(4), office = Ledger.new(4)
  for ticket in 1001..=1200 {
    _ = elevator.record(ticket)
    if ticket % 37 != 0 { _ = office.record(ticket) }
  }

  // Each search needs a fresh number, such as the next from a counter that the office saves.
  var search = Search.new(number: 1)
  while search.missing() is none {
    for range in search.wanted() {
      // In real use, the range, the number and the reply go over your link.
      reply = elevator.summary(range).for_search(search.number).to_bytes()
      search.receive(Summary.from_bytes(reply), office)
    }
  }

  Console.print("{search.named_so_far()}")  // [1036, 1073, 1110, 1147, 1184]
}
```

Replies may be lost, repeated or out of order, so just ask again for what's still wanted. demo/main.stet is a longer day, with an outage.

**To name strays too,** import `TwoWaySearch`, start with `TwoWaySearch.new(office, number: 1)`, and read `search.strays()` at the end. A stray is a ticket that the office held when the search began, so one that arrives later is left to the next search. A reply's *span* runs from its lowest ticket to its highest. Each ticket in the span that only one end has uses up capacity, and those outside it don't.

**To save a round trip,** have the elevator send an *opening summary* with its tickets, and start with `TwoWaySearch.from_opening(office, number, opening)`. The search takes that summary's range, and uses it as a first reply, so on most days nothing more is wanted. If that would make a stray of a ticket, which may only be newer, the search keeps just the summary's count and wants the whole range. A summary that has a search's number, or would be refused, is *passed over*.

| Call | What it does |
|-|-|
| `Ledger.new(capacity)` | Starts a day. The capacity is from 1 to 65,535. |
| `ledger.record(ticket)` | Records a ticket, or returns false for a repeat. `has(ticket)` looks one up. |
| `ledger.summary(range)` | Sums up a range. Here and in a new search, leaving out the range means the whole day. |
| `Ticket.of`, `SearchNumber.of` | Check a number from outside. Both run from 0 to `max_ticket`, which has 19 digits. Tickets needn't be consecutive. |
| `TicketRange.of(first, last)` | Checks a range from outside. |
| `search.missing()`, `strays()` | Return the answer in rising order, or none until nothing is wanted. `named_so_far()` doesn't wait. |
| `Summary.of(tickets, capacity, range)` | Sums up a list without a ledger. `Summary.new`, `add` and `add_all` keep running sums. |
| `compare(issued, received)` | Compares two summaries without a search, and returns `:missing(tickets)` or `:split(ranges)`. It fails with `:different_ranges` if their ranges differ. |

**At the elevator, check each request's range and number,** and don't reply if either is none. Writing `TicketRange { first, last }` panics if a damaged request has them out of order.

## When a reply is refused

- **`Unreadable`** means that `Summary.from_bytes` was given damaged or impossible bytes, or an unknown version of the format.
- **`:not_a_subset(range)`** means that the summary lacks one of the office's tickets. The search carries on. A new ticket may only have overtaken the reply, but if the range has had none, the office probably has a stray, and asking again won't help. From a two-way search, it means that no set of tickets could give the reply.
- **`:fewer_tickets(range)`** means that the elevator has lost tickets, since its replies count fewer than the summary that was split, or than the opening summary. The search then never finishes. Stop asking, restore the elevator's ledger, and start a new search.

## How you could get a wrong answer

A stray is only a ticket that a reply lacked, so rule these out before you withhold payment.

- **A restart loses a ledger, and no reply can show that.** This package saves nothing. An elevator that starts afresh makes strays of its earlier tickets, and its lost ones are never named. An office that does so is told that tickets it had are missing, and overlooks its earlier strays. So each end must store its tickets, and after a restart `record` them all in a new ledger before it replies or searches. Order and repeats make no difference. The office must also start a new search.
- **The elevator must store and record a ticket before it sends it,** or any summary that counts it. Otherwise a good ticket can look like a stray.
- **A loss at the elevator can go unseen,** if it comes before the first summary or if new tickets make up for it. Those tickets then go unnamed, or look like strays.
- **An ordinary search can forget a loss.** It refuses a reply that's both short and not a subset as `:not_a_subset`, and doesn't remember that loss. If new tickets then make up for it, a lost ticket can go unnamed.
- **Give each search a fresh number.** One with no number, or with a used one, can't tell an old reply from a new one. It may then say that nothing is missing, or call good tickets strays.
- **Always pass `receive` the same ledger,** with whatever it has gained. A two-way search can't notice that it was passed another one.
- **Give both ends the same capacity.** The smaller one counts, so an elevator with a larger one sends sums that are neither used nor checked.
- **A lost ticket that an opening summary doesn't count may wait for the next search.** To close a day, use a summary that was made after the last truck, or start without one.
- **An opening summary's count is believed,** unless it's passed over. If it's another day's, or had a ticket added twice, true replies may be refused as `:fewer_tickets`. Start a new search without it.
- **`add` and `add_all` can't notice a repeat,** so add each ticket once. `compare` can name a ticket that the office has, if the elevator added it twice. A search refuses such a summary, or splits it and believes its span and count, so true replies may then be refused as `:fewer_tickets`.
- **A summary doesn't say which elevator or day it's from,** and its checksum catches accidents but not forgery. Those are your link's jobs.
- **A *collision* would fool a two-way search.** That's a difference over the capacity that has the same count, span, sums and 64-bit sum of hashes as one within it. By accident it's about one in 2⁶⁴ of the replies whose sums already fit, but it could be forged.

## Speed

These were measured with bench/, on one core of a shared Xeon server with AVX-512.

| Job | Time |
|-|-|
| 200 elevators for 30 days, or 10 million tickets | 12 ms to record and 80 ms to search |
| 10,000 lost of a million, at capacity 32 | 3 ms, in 3 rounds and 293 KB |
| The same, with 10,000 strays too | 130 ms, in 8 rounds and 467 KB |
| Naming 32, 4,096 or 65,535 with `compare` | 75 µs, 0.7 s or about 3 minutes |

The time to name tickets grows with the square of their number. Ledgers are quickest with nearly consecutive tickets, and a capacity of at most 1,024. In a two-way search, each reply or opening summary takes time in proportion to the office's tickets in its range times the capacity. Call `ledger.summary()` only when you need one, and `wanted()` and `named_so_far()` once a round, since each works out its answer afresh.

## What's proved and what's only tested

The proved rules are the claims at the top of the public functions, the rules for a reply in replies.stet, and the rules about several calls in promises.stet. A reader can skip proofs/ and algebra/proofs/, which hold the steps toward those.

The proofs cover the code that runs, at every capacity, and say what a call does if it returns. Most of a search's rules are proved one reply at a time. A summary is *true* if it counts each of the elevator's tickets in its range once. A rule marked † holds unless there's a collision.

**These are proved:**
- **Ledgers and summaries.** A ledger holds just the tickets that it was given, and its summaries are true. `Summary.of`, `add` and `add_all` add just the tickets in range, and `Summary.of` counts each once.
- **Bytes.** A summary takes 55 bytes, 8 more for each ticket of capacity, and 8 for a search's number, in the format in wire.stet. It reads back the same, unless repeats have made its count larger than the prime, and no other bytes are read as a summary.
- **Naming.** If the summaries are true and the office has a subset, neither `compare` nor an ordinary search says `:not_a_subset`. Unless the search sees a loss, they name exactly the missing tickets if those are within the capacity, and otherwise split. If the same tickets stay lost throughout, any answer from `missing()` is exactly those.
- **Splitting.** A split's parts cover the span with no gap or overlap. There are at most 256, and each is at most half as wide, rounded up.
- **Both searches, whatever replies arrive.** A reply with another number, or for a range that isn't wanted, is ignored. A refused one changes nothing that's wanted or named. No ticket is named twice, or when the office already has it.
- **Losses.** A search only finishes if each split's parts count at least as many tickets as the summary that was split, and if it has counted as many as an opening summary that it didn't pass over. After `:fewer_tickets`, it refuses every wanted reply in the same way, and never finishes. If the elevator only gains tickets and all its summaries are true, no reply to the search's own request is refused that way.
- **A two-way search.** Its strays were held when it began, and a true reply is never refused as `:not_a_subset`. Once accepted, that reply is split just if the difference is over the capacity, and makes no stray of a ticket that the elevator had.† If the replies are true and neither ledger changes, both lists are exact.†
- **An opening summary.** It's used as described above, makes no stray, and names no ticket that the office has. If it's true and has no number, and the office has a subset that's short by no more than the capacity, the search is finished at once with exactly those missing. If it's true, each ticket that only it or the office has is named or is in a wanted range.†
- **Crashes.** `Summary.from_bytes` and `TicketRange.of` never panic, and the latter gives a range just for two ticket numbers in order. No index, sum or conversion in the package can fail, apart from a summary's count after about 7 × 10¹⁸ additions.

**These are checked on every call:**
- A range is only finished if the difference that was found gives the elevator's count, span, sums and hashes. So a stray or a damaged summary could only get a wrong ticket named if the hashes matched. This can't catch a summary that adds up but is of the wrong tickets.
- Each root that the root finder proposes is checked. A wrong one would panic, and that's the package's only call of `panic`.

**These are only tested:**
- The root finder proposes only true roots, and always returns. `compare` and both searches use it.
- A whole search ends, and doesn't overflow the stack. The proofs only show that each accepted reply narrows it.
- A whole search from an opening summary, when tickets have been issued since, names exactly the strays and every lost ticket that the summary counts.
- A split has as many parts as NOTES.md says, whatever the search's number. With no strays and no tickets arriving, both searches ask for the same ranges.
- A reply with a ticket added twice settles nothing in a two-way search, and an ordinary search puts `:not_a_subset` before a new `:fewer_tickets`.
- The checksum catches every cut and flipped bit of a sample, the hash is SplitMix64's, and a search tries its quicker comparison first.
- The built program agrees, on days of a million tickets. The scripts in test/ run those.

`stet add` takes a quicker look than the proofs do, and counts 3 calls of `panic`, 3 guards and 3 loops. After the proofs, only those above remain, and a limit of 2⁴⁸ entries in a ledger's sorted map.
