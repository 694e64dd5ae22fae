# Notes

## Rules that must always hold
1. If the office holds some of an elevator's tickets, and is short by no more than the capacity, it's told exactly which ones are missing. If an opening summary is of those tickets, its search is finished at once, with no strays.
2. A larger shortfall leads to a split, and never to a guess. So does a two-way difference that's over the capacity (†).
3. A split leaves out no issued ticket and covers none twice, and splitting comes to an end.
4. A summary is the same size however many tickets it covers.
5. A damaged summary, or a ticket that was never issued, doesn't get a wrong ticket named (†) or crash the office. A damaged request that's checked with `TicketRange.of` doesn't crash the elevator.
6. A ticket counts once, however often it reaches a ledger or is listed for `Summary.of`.
7. A search never names a ticket that the office held when its range was compared.
8. A search never finishes on fewer tickets than a summary that it split, or than an opening summary that it didn't pass over. Nor does it finish once it has refused a reply as `:fewer_tickets`.
9. Replies that are lost, repeated or out of order don't change a search's answer, and one with another search's number changes nothing.
10. If the elevator only gains tickets, and all its summaries are true, no reply to a search's own request is refused as `:fewer_tickets`.
11. With true replies from an elevator that only gains tickets, a ticket that it recorded and then sent is never named as a stray, however tickets overtake replies or an opening summary. (†)
12. If neither ledger changes, true replies finish a two-way search with exactly the missing tickets and exactly the strays. With an opening summary, that's counted from when it was made. (†)
13. An opening summary is passed over if it has a search's number, or would be refused as a reply. It then has no effect, apart from giving the search its range.
14. A stray is a ticket that the office held when the search began, and none is given until the search is finished.
15. A two-way search never refuses a true reply as `:not_a_subset`, and a reply that no set of tickets could give settles nothing (†). Only the sums within the smaller capacity are checked, so a wrong one beyond it makes no difference.

† This rests on the summary's 64-bit sum of hashes, which the owner has settled is enough. It holds unless there's a collision, as README.md describes.

## Other rules
- The ranges of a split run from the elevator's lowest ticket to its highest. Tickets that it issues later, outside those ranges, wait for the next search.
- A split has two parts for each capacity's worth of missing tickets, or fewer if that leaves no part with more numbers than the capacity.
- A two-way search sizes a split by the gap between the two ends' counts in the span, or by one more than the capacity if that's larger.
- A ticket is named if it was missing when its range was compared, even if it has arrived since.
- An ordinary search refuses a reply that lacks one of the office's tickets in its range, even if that ticket is above the elevator's highest. Nothing in that range is named.
- `:fewer_tickets` gives the range that was split, and it's the last of the parts' replies that's refused. For a first reply that counts fewer than the opening summary, it gives the search's range, even if no set of tickets could give that reply.
- A two-way search refuses a reply that leaves its split short as `:fewer_tickets`, even if it also lacks one of the office's tickets. If no set of tickets could give that reply, it may be refused as `:not_a_subset` instead.
- An opening summary that's over the capacity goes unused, and isn't split, if its span leaves out one of the office's tickets in its range.
- A summary with a search's number is written as version 2 of the format, which an older office refuses as `:unknown_version`.
