// Times a harvest: each day, every elevator's tickets are recorded at both ends, and then a search
// names those that were lost. Making up the tickets and checking the answers aren't timed. An
// argument says how many harvests to run.
import crc
import random
import tickets { Capacity, Ledger, Search, Summary, Ticket }

const elevators = 200
const days = 30

// How many places a ticket can move up on its way to the office.
const max_overtaken = 8

// What happens to one elevator's tickets in a day.
data Traffic { first: Ticket, count: Size, arrivals: List<Ticket>, lost: List<Ticket> }

data Books { elevator: Ledger, office: Ledger, lost: List<Ticket> }

data Totals {
  recording: Duration = 0s,
  searching: Duration = 0s,
  named: Int = 0,
  summaries: Int = 0,

  // Of every summary's own checksum, so that two builds can be seen to send the same bytes.
  digest: u32 = 0,
}

fn capacity_of(elevator: Int) -> Capacity {
  if elevator % 10 == 9 { 512 } else { 32 }
}

fn any_traffic(edit rng: random.Rng) -> Traffic {
  count = 500 + rng.below(2501)
  lowest = 10.pow(6 + rng.below(8))
  first = lowest + rng.below(9 * lowest - count)
  outage_size = if rng.below(5) == 0 { 50 + rng.below(451) } else { 0 }
  outage = first + rng.below(count - outage_size + 1)

  var arrivals = List<Ticket>(), lost = List<Ticket>()
  for ticket in first..first + count {
    fate = rng.below(100)
    if fate == 0 or outage <= ticket < outage + outage_size {
      lost.push(ticket)
      continue
    }

    for _ in 0..if fate == 1 { 2 } else { 1 } {
      arrivals.push(ticket)
      last = arrivals.size - 1
      if rng.below(4) == 0 {
        arrivals.swap(last, max(last - 1 - rng.below(max_overtaken), 0))
      }
    }
  }

  Traffic { first, count, arrivals, lost }
}

fn record(traffic: Traffic, capacity: Capacity) -> Books {
  var elevator = Ledger.new(capacity), office = Ledger.new(capacity)
  for ticket in traffic.first..traffic.first + traffic.count { _ = elevator.record(ticket) }
  for ticket in traffic.arrivals { _ = office.record(ticket) }
  Books { elevator, office, lost: traffic.lost }
}

fn find_missing(books: Books, edit checksums: List<u8>) -> List<Ticket> {
  var search = Search.new()
  loop {
    if search.missing() is some(missing) { return missing }
    for range in search.wanted() {
      reply = books.elevator.summary(range).to_bytes()
      checksums.extend(reply.last_items(4))
      search.receive(Summary.from_bytes(reply), books.office)
    }
  }
}

fn run_day(edit rng: random.Rng, edit totals: Totals) {
  var all_books = List<Books>(), checksums = List<u8>()
  all_books.reserve_exact(elevators)
  for elevator in 0..elevators {
    traffic = any_traffic(edit rng)
    began = Clock.monotonic()
    all_books.push(record(traffic, capacity_of(elevator)))
    totals.recording += Clock.monotonic() - began
  }

  for books in all_books {
    began = Clock.monotonic()
    missing = find_missing(books, edit checksums)
    totals.searching += Clock.monotonic() - began
    if missing != books.lost { panic("a wrong answer") }
    totals.named += missing.size
  }

  totals.summaries += checksums.size / 4
  totals.digest = crc.crc32(totals.digest, checksums)
}

fn main() -> u8 {
  harvests = if Env.args().first() is some(argument) { argument.to_int() else 0 } else { 1 }
  if harvests < 1 {
    Log.line("usage: harvest [HOW MANY]")
    return 2
  }

  var rng = random.new(2027), totals = Totals {}
  for _ in 0..harvests * days { run_day(edit rng, edit totals) }
  Console.print("{totals.named} named from {totals.summaries} summaries ({totals.digest.hex(8)})")
  Log.line(
    "a harvest: {totals.recording / harvests} to record, {totals.searching / harvests} to search"
  )
  0
}
