# Notes

## Open questions
- **Should an ordinary search also end when a reply is both short and not a subset?** It's refused as `:not_a_subset`, which changes nothing, so the loss isn't remembered. Say the elevator has 1–16 without 15, at capacity 4, and the office has 9 and 14. After the first reply it loses 10 and 14, so the reply for 13–16 is refused that way. If it gets both back and issues 15, asking again finishes the search without naming 10. A two-way search refuses that reply as `:fewer_tickets`, and ends.

## Rules that must always hold
1. If the office holds some of an elevator's tickets, and is short by no more than the capacity, it's told exactly which ones are missing.
2. A larger shortfall leads to a split, and never to a guess.
3. A split leaves out no issued ticket and covers none twice, and splitting comes to an end.
4. A summary is the same size however many tickets it covers.
5. A damaged summary, or a ticket that was never issued, doesn't get a wrong ticket named (†) or crash the office.
6. A ticket that reaches a ledger twice counts once, and a search's replies that are lost, repeated or out of order don't change the answer.
7. A search never names a ticket that the office held when its range was compared.
8. A search never finishes if a split's parts count fewer tickets than the summary that was split.
9. A reply with another search's number changes nothing.
10. Repeats in the list given to `Summary.of` don't change the summary.
11. With true replies from an elevator that only gains tickets, a ticket that it recorded and then sent is never named as a stray, however tickets overtake replies or an opening summary. (†)
12. If neither ledger changes, true replies finish a two-way search with exactly the missing tickets and exactly the strays, however they're lost, repeated or reordered. With an opening summary, that's counted from when it was made. (†)
13. A two-way search never guesses at a difference that's over the capacity. That counts the tickets in a reply's span that only the reply has, and those that only the office has when it arrives. (†)
14. A stray is a ticket that the office held when the search began, and none is given until the search is finished.
15. A two-way search never refuses a true reply as `:not_a_subset`, and a reply that no set of tickets could give settles nothing (†).
16. If the office has a subset of an opening summary's tickets, and is short by no more than the capacity, the two-way search is finished at once, with exactly those missing and no strays.
17. An opening summary is passed over if it has a search's number, or would be refused as a reply. It then has no effect, apart from giving the search its range.
18. A finished search has counted at least as many tickets as its opening summary, unless that was passed over.
19. If the elevator only gains tickets, and all its summaries are true, no reply to a search's own request is refused as `:fewer_tickets`.
20. A search that has refused a reply as `:fewer_tickets` never finishes.
21. A damaged request that's checked with `TicketRange.of` doesn't crash the elevator.

† This rests on the summary's 64-bit sum of hashes, which the owner has settled is enough. It holds unless a summary's hashes also match those of other tickets that have the same power sums and are within the capacity of the office's. By accident that's about one in 2⁶⁴. It could be forged, and stopping that is the link's job.

## Other rules
- The ranges of a split run from the elevator's lowest ticket to its highest. Tickets that it issues later, outside those ranges, wait for the next search.
- A split has two parts for each capacity's worth of missing tickets, or fewer if that leaves no part with more numbers than the capacity. It never has more than 256.
- A ticket is named if it was missing when its range was compared, even if it has arrived since.
- A two-way search sizes a split by the gap between the two ends' counts in the span, or by one more than the capacity if that's larger. So with no strays and no tickets arriving, it asks for the ranges that an ordinary search would.
- An opening summary is older than its search, so a ticket that it lacks may only be newer, and it never makes a stray (rule 11). Nor may that ticket go unasked about (rule 12). So it's used as a first reply would be, unless that would make a stray of any ticket. Then the whole range is wanted, and only the summary's count is kept.
- A first reply that counts fewer tickets than an unused opening summary is refused as `:fewer_tickets`, for the search's range, even if no set of tickets could give it.
- A lost ticket that an opening summary doesn't count may wait for the next search.
- A reply that leaves its split short and also lacks one of the office's tickets is refused as `:not_a_subset` by an ordinary search, and as `:fewer_tickets` by a two-way one. If no set of tickets could give that reply, it may be refused as either.
- A summary with a search's number is written as version 2 of the format, which an older office refuses as `:unknown_version`. One with no number is version 1.
- In an ordinary search, a range in which the office holds a ticket that the elevator's summary lacks is refused, even if that ticket is above the elevator's highest. Nothing in that range is named, not even the stray, and the search doesn't finish.
- Ticket numbers stop at `max_ticket`, since the sums can't tell apart two that differ by the prime.
- A ledger's running sums may lag behind its tickets, so long as each summary is up to date.
- A search names only the polynomial's roots, even where the gaps in the office's ledger are already the answer.
