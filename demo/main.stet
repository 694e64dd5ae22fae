// An elevator weighs 2,000 trucks in a day. A few of its tickets are lost on the way to the office,
// and so is everything that it sends during one outage.
import tickets { Ledger, Search, Summary, Ticket }

const capacity = 16

fn is_lost(ticket: Ticket) -> Bool { ticket % 401 == 0 or 71_200 <= ticket < 71_218 }

fn main() {
  var elevator = Ledger.new(capacity), office = Ledger.new(capacity)
  for ticket in 70_001..=72_000 {
    _ = elevator.record(ticket)
    if not is_lost(ticket) { _ = office.record(ticket) }
  }

  // The next search would be number 2, so that it ignores late replies to this one.
  var search = Search.new(number: 1)
  while search.missing() is none {
    for range in search.wanted() {
      // The office sends the range and the number, and the elevator replies with these bytes.
      reply = elevator.summary(range).for_search(search.number).to_bytes()
      search.receive(Summary.from_bytes(reply), office)
      named = search.named_so_far().size
      Console.print("{reply.size} bytes for {range}: {named} named so far")
    }
  }

  Console.print("Missing: {search.named_so_far()}")
}
