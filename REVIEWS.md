# Reviews

## 2027-01-07, at 992006c

**No bug found.**

### What I tried
All of it was through built callers that aren't committed.

- README.md's three examples, in a new project that added the package. Each prints what it says.
- 58,000 random days with known answers, through `compare`, `Search`, `TwoWaySearch.new` and `from_opening`. They had capacities from 1 to 1,025 that often differed, numbers that were consecutive, spaced, doubling or at either limit, stale opening summaries, tickets that overtook replies, and replies that were lost, repeated, reordered or another search's. Every answer was right.
- About 800,000 tries at a bad summary, with tickets added twice, or with a bit flipped and the checksum mended. None finished a search or panicked.
- A million tickets, rising, falling, spaced and random, with up to all of them lost. The slowest search at capacities 1 to 64 took 7 s, and at 4,096 it took 22 s.
- Each gap that README.md and NOTES.md name, apart from a forged collision, which the owner has settled.

### For the owner to decide
None of these breaks a written rule, but each could hurt a user. The worst is first. Capacities are 4 unless they're given.

1. **Good tickets are called strays, though the opening summary showed that they were issued.** The summary is of 1–10, and the office has 1–11, since 11 was issued after it. The elevator then loses its ledger. The search finishes with the strays 1–11, and no warning. This is NOTES.md's open question. It also happens to a summary that's over the capacity: with one of 1–16, and an office that has 9–16 and the misfiled 990, the strays are 9–16 and 990. Without 990, the same loss is refused as `:fewer_tickets`.
2. **New tickets can hide a loss at the elevator.** The opening summary is of 1–16 without 7, and the office has 9–12. The elevator then loses 10 and issues 7. The search finishes with the good ticket 10 as a stray.
3. **An old opening summary gives an all-clear.** It's of 1–10, which the office has, and 11–20 are then issued and lost. The search is finished at once with nothing missing, and looks just like a clean day. The ticket allows this, but tickets that are lost in an evening outage take their summary with them. Yesterday's summary of 1–3, with nothing yet at the office today, gets 1, 2 and 3 named as missing.
4. **A reused or absent search number gives a wrong answer.** Both ends have 1–10, and a late reply of 1–7 has the same number. The strays are 8, 9 and 10. `Search.new()` has no number by default, and takes any old summary that has none.
5. **An opening summary with a ticket added twice can keep its search from finishing.** The elevator has 1–10 without 3, and added 5 twice to that summary. The office lacks 7. The summary is split, and the last true reply is refused as `:fewer_tickets` every time, which blames a ledger that has lost nothing. Without the summary, one reply names 7. Should it be passed over, as the ticket's case 7 is?
6. **A damaged request can crash the elevator's program.** `TicketRange { first: 9, last: 5 }` panics. README.md says to check a ticket and a search's number that come from outside, but not a range, and there's no `TicketRange.of`.
7. **A two-way search of a long outage is 40 to 50 times as slow as an ordinary one.** With a million consecutive tickets all lost, at capacity 64, it takes 7 s against 0.13 s. With 65,535 all lost, at capacity 65,535, it takes 4 minutes against 6 s. I don't count that as a bug, since no elevator has such a day, and README.md warns of large capacities.

### What's called proved
README.md called it proved that a finished two-way search counts at least as many tickets as its first reply did. No claim says that `TwoWaySearch.receive` keeps the counts of earlier replies, as one does of `Search.receive`. In a scratch copy, I had it set the first reply's count to 0 on each later reply. With lemmas for that edit, `stet prove` passed with every claim unchanged, and three tests failed. The committed code keeps the count, so the rule holds, but it's only tested.

## 2027-01-07, a second review, at 699e987

**No bug found.** This one looked where the first didn't, and didn't check README.md's proved section again.

### What I tried
All of it was through callers that aren't committed.

- **Every small day.** Six numbers, close together or spread from 0 to `max_ticket`, at capacities 1 to 3. Each was issued never, before the opening summary, after it or during the search, and reached the office never, before the search or during it. In all 18 million days, the search started as README.md's table says, and ended. It named every stray and every lost ticket that the summary counted, and no wrong one.
- **Other builds.** Summaries and both searches at every capacity from 1 to 1,030, with runs at either limit and across 2³², 2⁵³ and half the prime. The bytes match a separate Python model of the format. The plain, `--no-avx512`, `--min`, `--dev` and Wasm builds all agree. So does JavaScript, for the 222 capacities that it finished in two minutes. I ran nothing on ARM, a Mac or Windows.
- **Older versions.** The demos, benchmarks and scripts from before each of the last three tickets still build, and unnumbered summaries have the same bytes. `stet release` passes.
- **The root finder,** whose ending isn't proved. 1,305 sets were built to trouble it, such as up to 1,024 roots that all hide each other, multiples of its own shift, and pairs that hide for up to six rounds. Each was named exactly, in under half a second.
- **A damaged first summary, followed to the end.** In 77,610 two-way searches, the opening summary or first reply had a byte changed after its range, with the checksum mended, and true replies followed. Six didn't finish, and the rest were right.
- **Odd numbering at a million tickets:** 2 or 50 interleaved series, a check digit, far outliers, and bursts that keep moving the window. At capacity 32, no search took a second. Nor did one of ten million consecutive tickets.

### For the owner to decide
The first review's seven cases still stand, since no code has changed. These don't break a written rule either, unless you read rule 15 strictly (12). The worst is first. Capacities are 4 unless they're given.

8. **Any restart of the elevator's program loses its ledger, unless the caller has kept the tickets too.** A `Ledger` can't be saved, and can't list its tickets. README.md says to restore one, but not how. The elevator issues 1–10, restarts with `Ledger.new`, and issues 11 and 12. The office has all but 3. The search finishes with nothing missing, and the nine good tickets below 11 as strays. README.md warns of a loss before the first reply, but not that a restart is one.
9. **A search that has seen a loss can forget it.** The elevator has 1–16 without 15, and the office has 9–12. After the first reply the elevator loses 10, so the reply for 13–16 is refused as `:fewer_tickets`. The elevator gets 10 back and issues 15, and the office asks again. The search finishes with the stray 10, which both ends have. README.md says to start a new search after that failure, but nothing stops the old one.
10. **A two-way search doesn't notice that it's been given another ledger.** It starts with an office that has 1–7, and `receive` is passed one that has 1–10, as the elevator does, such as another elevator's with the same numbers. It finishes with nothing missing, though 8, 9 and 10 are. It can't tell that from tickets that arrived late, so only the caller can prevent it.
11. **An elevator with a larger capacity than the office's sends far more than is used.** A request doesn't say the office's capacity, and a ledger only replies at its own. With 187 lost of 2,000, and the office at 4, the replies take 925 KB if the elevator is at 1,024, and 59 MB at 65,535. With both at 4 they take 11 KB, and with both at 1,024, 8 KB. README.md says only that the smaller counts.
12. **Sums beyond the smaller capacity aren't checked.** The elevator has 1–10 at capacity 8, and the office has 1–9. A reply whose eighth sum is changed, with the checksum mended, still settles its range. NOTES.md's rule 15 says that a reply that no set of tickets could give settles nothing. The answer, 10, is right, so I don't count it.
13. **The slowness in 7 doesn't need an outage.** With a million tickets at capacity 65,535 and none lost, starting from an opening summary takes 77 s, and an ordinary search takes 0.14 s. README.md gives that cost, and no elevator has such a day.
