# Notes

## Open questions
- **What if the office holds a ticket that the elevator never issued?** SPEC.md only covers a subset. For now that range is refused, and nothing in it is named. The stray ticket isn't named either, and the search never finishes. Unless the day was split, that range is the whole day. A search could instead split a refused range, and name the rest.
- **Should a search pass over the office's tickets that are above the elevator's highest?** For now they're refused as strays, so new tickets can keep a search of the whole day from finishing while the elevator is weighing. Passing over them would hide a real stray there.
- **How large can a ticket number be?** The sums can't tell apart two numbers that differ by the prime, so numbers run from 0 to one below it. That covers every number of 18 digits.
- **May the running sums lag behind the tickets?** SPEC.md says that each end keeps running sums. A `Summary` updates them with each ticket. A ledger holds back its latest tickets to sum them in runs, and adds them to each summary that it's asked for, so every summary is up to date.
- **Must a search always go through the polynomial?** Where an elevator's tickets are consecutive, the gaps in the office's ledger are already the answer. SPEC.md calls for the polynomial's roots, so a search still builds it, and names only its roots.

## Rules that must always hold
1. If the office holds some of an elevator's tickets, and is short by no more than the capacity, it's told exactly which ones are missing.
2. A larger shortfall leads to a split, and never to a guess.
3. A split leaves out no issued ticket and covers none twice, and splitting comes to an end.
4. A summary is the same size however many tickets it covers.
5. A damaged summary, or a ticket that was never issued, doesn't get a wrong ticket named or crash the office.
6. A ticket that reaches a ledger twice counts once, and a search's replies that are lost, repeated or out of order don't change the answer.
7. A search never names a ticket that the office held when its range was compared.
8. A search never finishes if a split's parts count fewer tickets than the summary that was split. True replies from an elevator that only gains tickets are never refused for that.
9. A reply with another search's number changes nothing.
10. Repeats in the list given to `Summary.of` don't change the summary.

## Other rules
- The ranges of a split run from the elevator's lowest ticket to its highest. Tickets that it issues later, outside those ranges, wait for the next search.
- A split has two parts for each capacity's worth of missing tickets, or fewer if that leaves no part with more numbers than the capacity. It never has more than 256.
- A ticket is named if it was missing when its range was compared, even if it has arrived since.
- A reply that's both short of its split's count and not a superset of the office's tickets is refused as `:not_a_subset`.
- A summary with a search's number is written as version 2 of the format, which an older office refuses as `:unknown_version`. One with no number is version 1.
