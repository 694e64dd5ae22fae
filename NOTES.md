# Notes

## Open questions
- **Is it acceptable that a `match` over every case of `Mismatch` needs an arm for `:fewer_tickets`?** Programs that use the package are meant to keep building, and that kind doesn't until it has the arm. A failure type of its own would break such a `match` on `receive` too, and also callers that declare `fails Mismatch`. Only reusing `:not_a_subset` would break nobody, and then the office couldn't tell the two apart.

## Rules that must always hold
1. If the office holds some of an elevator's tickets, and is short by no more than the capacity, it's told exactly which ones are missing.
2. A larger shortfall leads to a split, and never to a guess.
3. A split leaves out no issued ticket and covers none twice, and splitting comes to an end.
4. A summary is the same size however many tickets it covers.
5. A damaged summary, or a ticket that was never issued, doesn't get a wrong ticket named or crash the office.
6. A ticket that reaches a ledger twice counts once, and a search's replies that are lost, repeated or out of order don't change the answer.
7. A search never names a ticket that the office held when its range was compared.
8. A search never finishes if a split's parts count fewer tickets than the summary that was split. True replies from an elevator that only gains tickets are never refused for that.
9. A reply with another search's number changes nothing.
10. Repeats in the list given to `Summary.of` don't change the summary.

## Other rules
- The ranges of a split run from the elevator's lowest ticket to its highest. Tickets that it issues later, outside those ranges, wait for the next search.
- A split has two parts for each capacity's worth of missing tickets, or fewer if that leaves no part with more numbers than the capacity. It never has more than 256.
- A ticket is named if it was missing when its range was compared, even if it has arrived since.
- A reply that leaves its split short and also lacks one of the office's tickets is refused as `:not_a_subset`.
- A summary with a search's number is written as version 2 of the format, which an older office refuses as `:unknown_version`. One with no number is version 1.
- A range in which the office holds a ticket that the elevator's summary lacks is refused, even if that ticket is above the elevator's highest. Nothing in that range is named, not even the stray, and the search doesn't finish.
- Ticket numbers stop at `max_ticket`, since the sums can't tell apart two that differ by the prime.
- A ledger's running sums may lag behind its tickets, so long as each summary is up to date.
- A search names only the polynomial's roots, even where the gaps in the office's ledger are already the answer.
