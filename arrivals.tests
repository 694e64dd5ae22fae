// Generates the tickets that might reach a ledger, for other tests to share.

import random
import ./tickets { Ticket, TicketRange, max_ticket }

// Returns a few stretches of tickets, which may overlap. Each may be short or long, consecutive or
// spaced out, and have holes, repeats and tickets out of order.
pub fn any_arrivals(edit rng: random.Rng, longest: Size) -> List<Ticket> {
  var arrivals = List<Ticket>()
  var at = any_of(edit rng, [0, 300, rng.below(max_ticket), max_ticket - longest / 2])
  for _ in 0..1 + rng.below(4) {
    step = any_of(edit rng, [1, 1, 1, 2, 7, 100, 1 << 40])
    holes = any_of(edit rng, [0, 0, 1, 30])
    var stretch = List<Ticket>()
    for _ in 0..rng.below(any_of(edit rng, [5, longest / 8, longest])) {
      if rng.below(100) >= holes and Ticket.of(at) is some(ticket) { stretch.push(ticket) }
      at += step
    }

    match rng.below(4) {
      0 => stretch.reverse()
      1 => rng.shuffle(edit stretch)
      else => {}
    }

    arrivals.extend(stretch)
    at += any_of(edit rng, [0, 1, -50, -longest, -4200, 3500, 4200, -(1 << 30), 1 << 30])
  }

  arrivals
}

// Returns a range whose ends are at or near some of the tickets.
pub fn any_range(edit rng: random.Rng, among: [Ticket]) -> TicketRange {
  ends = List.filled_by(
    2,
    _ => Ticket(((rng.choice(among) else 0) + rng.below(5) - 2).clamp(0, max_ticket)),
  )
  TicketRange { first: min(ends[0], ends[1]), last: max(ends[0], ends[1]) }
}

fn any_of(edit rng: random.Rng, choices: [Int]) -> Int { choices[rng.below(choices.size)] }
