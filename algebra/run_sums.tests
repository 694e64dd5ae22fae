import random
import ./helpers { values }
import ./plain

fn agrees_with_plain_sums(runs: [Run], count: Size) -> Bool {
  var sums = List.filled(count, zero)
  power_sums.add(edit sums, 3)
  add(edit sums, runs)
  values(sums) == plain.power_sums(numbers_in(runs) + [3], count)
}

expect numbers_in([Run { first: 3, last: 5 }, Run { first: 9, last: 9 }]) == [3, 4, 5, 9]

test "any runs have the plain sums" (seed: Int) {
  var rng = random.new(seed)
  runs = List.filled_by(rng.below(5), _ => {
    first = rng.below(field.prime - 20)
    Run { first, last: first + rng.below(20) }
  })

  expect agrees_with_plain_sums(runs, rng.below(70))
}

test "runs at both ends of the field have the plain sums, however many are wanted" {
  top = field.prime - 1
  for count in 0..=66 {
    expect agrees_with_plain_sums([Run { first: 0, last: 8 }], count)
    expect agrees_with_plain_sums([Run { first: top - 8, last: top }], count)
  }
}

test "runs have the plain sums on both sides of each kernel's limit" {
  runs = [
    Run { first: 5, last: 6 },
    Run { first: 70, last: 79 },
    Run { first: 1 << 60, last: (1 << 60) + 8 },
  ]
  expect agrees_with_plain_sums(runs, each(128, 256, 512, 1024) + each(-1, 0, 1))
}

// Each power below prime - 1 adds up to zero over all the numbers.
test "the longest run's sums are zero" {
  var sums = List.filled(each(48, 1024), zero)
  add(edit sums, [Run { first: 0, last: field.prime - 1 }])
  expect sums.all(sum => sum == zero)
}
