// Names the tickets that an elevator issued and head office never received, from a summary whose
// size doesn't depend on how many tickets there are.

pub module

// A bad summary mustn't crash the office, so each index, sum and conversion has to be proved.
must only panic explicitly

part ranges, fingerprint, summary, comparison, wire, blocks, window, ledger, gaps, difference
part replies, search, losses, two_way, opening
part promises

// These only have the steps that the proofs take, and no rule that a user relies on.
part proofs/fingerprint
part proofs/summary
part proofs/comparison
part proofs/blocks
part proofs/gaps
part proofs/search
part proofs/counts
part proofs/difference

import crc
import masks
import sorted { SortedMap }
import ./algebra/evaluation { has_just_roots, numbers_of }
import ./algebra/field { Element }
import ./algebra/modular { mod }
import ./algebra/power_sums { power_sum }
import ./algebra/roots
import ./algebra/rows
import ./algebra/run_sums { Run, members }
import ./algebra/signed_sums

// The sums can't tell a number from one that's larger by the prime, so the numbers stop below it.
// That leaves room for any number of 18 digits.
pub const max_ticket = field.prime - 1

// An Int from 0 to max_ticket.
pub type Ticket = field.Residue

// Tells one search's replies from another's. It's an Int from 0 to max_ticket.
pub type SearchNumber = field.Residue

// A summary's bytes have 16 bits for its capacity.
pub const max_capacity = 65_535

// How many missing tickets one summary can name. Each adds 8 bytes to it, and the time that it
// takes to name them grows with the square of their number.
pub type Capacity = Int where 1 <= it <= max_capacity
