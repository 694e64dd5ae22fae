# Reviews

## 2027-01-07, at 992006c

**No bug found.**

### What I tried
All of it was through built callers that aren't committed.

- README.md's three examples, in a new project that added the package. Each prints what it says.
- 58,000 random days with known answers, through `compare`, `Search`, `TwoWaySearch.new` and `from_opening`. They had capacities from 1 to 1,025 that often differed, numbers that were consecutive, spaced, doubling or at either limit, stale opening summaries, tickets that overtook replies, and replies that were lost, repeated, reordered or another search's. Every answer was right.
- About 800,000 tries at a bad summary, with tickets added twice, or with a bit flipped and the checksum mended. None finished a search or panicked.
- A million tickets, rising, falling, spaced and random, with up to all of them lost. The slowest search at capacities 1 to 64 took 7 s, and at 4,096 it took 22 s.
- Each gap that README.md and NOTES.md name, apart from a forged collision, which the owner has settled.

### For the owner to decide
None of these breaks a written rule, but each could hurt a user. The worst is first. Capacities are 4 unless they're given.

1. **Good tickets are called strays, though the opening summary showed that they were issued.** The summary is of 1–10, and the office has 1–11, since 11 was issued after it. The elevator then loses its ledger. The search finishes with the strays 1–11, and no warning. This is NOTES.md's open question. It also happens to a summary that's over the capacity: with one of 1–16, and an office that has 9–16 and the misfiled 990, the strays are 9–16 and 990. Without 990, the same loss is refused as `:fewer_tickets`.
2. **New tickets can hide a loss at the elevator.** The opening summary is of 1–16 without 7, and the office has 9–12. The elevator then loses 10 and issues 7. The search finishes with the good ticket 10 as a stray.
3. **An old opening summary gives an all-clear.** It's of 1–10, which the office has, and 11–20 are then issued and lost. The search is finished at once with nothing missing, and looks just like a clean day. The ticket allows this, but tickets that are lost in an evening outage take their summary with them. Yesterday's summary of 1–3, with nothing yet at the office today, gets 1, 2 and 3 named as missing.
4. **A reused or absent search number gives a wrong answer.** Both ends have 1–10, and a late reply of 1–7 has the same number. The strays are 8, 9 and 10. `Search.new()` has no number by default, and takes any old summary that has none.
5. **An opening summary with a ticket added twice can keep its search from finishing.** The elevator has 1–10 without 3, and added 5 twice to that summary. The office lacks 7. The summary is split, and the last true reply is refused as `:fewer_tickets` every time, which blames a ledger that has lost nothing. Without the summary, one reply names 7. Should it be passed over, as the ticket's case 7 is?
6. **A damaged request can crash the elevator's program.** `TicketRange { first: 9, last: 5 }` panics. README.md says to check a ticket and a search's number that come from outside, but not a range, and there's no `TicketRange.of`.
7. **A two-way search of a long outage is 40 to 50 times as slow as an ordinary one.** With a million consecutive tickets all lost, at capacity 64, it takes 7 s against 0.13 s. With 65,535 all lost, at capacity 65,535, it takes 4 minutes against 6 s. I don't count that as a bug, since no elevator has such a day, and README.md warns of large capacities.

### What's called proved
README.md called it proved that a finished two-way search counts at least as many tickets as its first reply did. No claim says that `TwoWaySearch.receive` keeps the counts of earlier replies, as one does of `Search.receive`. In a scratch copy, I had it set the first reply's count to 0 on each later reply. With lemmas for that edit, `stet prove` passed with every claim unchanged, and three tests failed. The committed code keeps the count, so the rule holds, but it's only tested.
