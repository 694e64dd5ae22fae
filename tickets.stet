// Names the tickets that an elevator issued and head office never received, from a summary whose
// size doesn't depend on how many tickets there are.

pub module

part ranges

import ./algebra/field

// The sums can't tell a number from one that's larger by the prime, so the numbers stop below it.
// That leaves room for any number of 18 digits.
pub const max_ticket = field.prime - 1

pub type Ticket = Int where 0 <= it <= max_ticket
