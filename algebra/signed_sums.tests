import random
import ./field { Residue, element, prime }
import ./helpers { values }
import ./plain

fn finds_subtracted(added: [Int], subtracted: [Int], spare_sums: Size) -> Bool {
  count = added.size + subtracted.size + spare_sums
  (more, less) = (plain.power_sums(added, count), plain.power_sums(subtracted, count))
  sums = List.filled_by(count, k => element((more[k] - less[k]).floor_mod(prime)))
  values(divisor(sums, added.size - subtracted.size)) == plain.polynomial_with_roots(subtracted)
}

test "Fibonacci's numbers follow x^2 - x - 1" {
  terms = [0, 1, 1, 2, 3, 5, 8].map(n => element(n))
  expect values(shortest_recurrence(terms)) == [prime - 1, prime - 1, 1]
}

test "the subtracted numbers are the divisor's roots" (is_added: Map<Residue, Bool>, spare: u8) {
  added = is_added.keys().filter(number => is_added.get(number) == true)
  subtracted = is_added.keys().filter(number => is_added.get(number) == false)
  expect finds_subtracted(added, subtracted, spare % 4)
}

// Small numbers and their negatives cancel in many sums, which makes the recurrence grow in jumps.
test "every way of adding and subtracting some small numbers is found, with zero among them" {
  numbers = [0, 1, 2, 3, prime - 1, prime - 2]
  for choice in 0..Int(3).pow(numbers.size) {
    var added = List<Int>(), subtracted = List<Int>()
    for i, number in numbers {
      match choice / Int(3).pow(i) % 3 {
        1 => added.push(number)
        2 => subtracted.push(number)
        else => {}
      }
    }

    for spare in 0..3 { expect finds_subtracted(added, subtracted, spare) }
  }
}

test "a long divisor is found with no sum to spare" {
  var rng = random.new(3)
  numbers = List.filled_by(90, _ => rng.below(prime))
  for added in [0, 1, 44, 45, 46, 89, 90] {
    expect finds_subtracted(numbers[..added], numbers[added..], 0)
  }
}
