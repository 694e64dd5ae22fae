// Times the package, and checks each answer. With an argument, it only names that many tickets from
// one summary.
import random
import tickets { Capacity, Ledger, Search, Summary, Ticket, TwoWaySearch, compare }

const first_ticket = 2027_01_06_0000_0000

fn shuffled_tickets(count: Size) -> List<Ticket> {
  var issued: List<Ticket> = List.filled_by(count, i => first_ticket + i)
  var rng = random.new(count)
  rng.shuffle(edit issued)
  issued
}

// Names as many tickets as the summary has room for.
fn time_comparison(capacity: Capacity) {
  repeats = (2_000_000 / (capacity * capacity + 100)) + 1
  issued = shuffled_tickets(capacity + repeats)
  at_elevator = Summary.of(issued, capacity)
  var elapsed = 0s
  for start in 0..repeats {
    at_office = Summary.of(issued[..start] + issued[start + capacity..], capacity)
    began = Clock.monotonic()
    outcome = compare(at_elevator, at_office)
    elapsed += Clock.monotonic() - began
    if outcome != :missing(issued[start..start + capacity].sorted()) { panic("a wrong answer") }
  }

  Console.print("naming {capacity} from one summary: {elapsed / repeats}")
}

fn time_day(count: Size, lost: Size, capacity: Capacity) {
  issued = shuffled_tickets(count)
  var elevator = Ledger.new(capacity), office = Ledger.new(capacity)
  var began = Clock.monotonic()
  for ticket in issued { _ = elevator.record(ticket) }
  recording = Clock.monotonic() - began
  for ticket in issued[lost..] { _ = office.record(ticket) }

  began = Clock.monotonic()
  var search = Search.new(), rounds = 0, bytes_sent = 0
  while search.missing() is none {
    rounds += 1
    for range in search.wanted() {
      reply = elevator.summary(range).to_bytes()
      bytes_sent += reply.size
      search.receive(Summary.from_bytes(reply), office)
    }
  }

  searching = Clock.monotonic() - began
  if search.missing() != issued[..lost].sorted() { panic("a wrong answer") }
  Console.print("{lost} of {count} lost, at capacity {capacity}:")
  Console.print("  recorded in {recording}, named in {searching}")
  Console.print("  {rounds.with_noun("round", "rounds")}, {bytes_sent} bytes of summaries")
}

// Each end lacks `each_way` tickets that the other has.
fn time_two_way(count: Size, each_way: Size, capacity: Capacity) {
  all = shuffled_tickets(count)
  (lost, strays) = (all[..each_way], all[count - each_way..])
  var elevator = Ledger.new(capacity), office = Ledger.new(capacity)
  for ticket in all[..count - each_way] { _ = elevator.record(ticket) }
  for ticket in all[each_way..] { _ = office.record(ticket) }

  began = Clock.monotonic()
  var search = TwoWaySearch.new(office, 1), rounds = 0, bytes_sent = 0
  while search.strays() is none {
    rounds += 1
    for range in search.wanted() {
      reply = elevator.summary(range).for_search(search.number).to_bytes()
      bytes_sent += reply.size
      search.receive(Summary.from_bytes(reply), office)
    }
  }

  searching = Clock.monotonic() - began
  if search.missing() != lost.sorted() or search.strays() != strays.sorted() {
    panic("a wrong answer")
  }

  Console.print("{each_way} lost and {each_way} strays of {count}, at capacity {capacity}:")
  Console.print("  named in {searching}")
  Console.print("  {rounds.with_noun("round", "rounds")}, {bytes_sent} bytes of summaries")
}

fn parse_capacity(argument: [u8]) -> Capacity? { Capacity.of(try argument.to_int()) }

fn main() -> u8 {
  if Env.args().first() is some(argument) {
    capacity = parse_capacity(argument) else {
      Log.line("usage: bench [CAPACITY], from 1 to {tickets.max_capacity}")
      return 2
    }

    time_comparison(capacity)
    return 0
  }

  for capacity in [8, 32, 256, 4096] { time_comparison(capacity) }
  time_day(2000, 20, 32)
  time_day(2000, 200, 32)
  time_day(1_000_000, 10_000, 32)
  time_day(1_000_000, 1_000_000, 32)
  time_two_way(2000, 100, 32)
  time_two_way(1_000_000, 10_000, 32)
  0
}
