// Why Newton's identities hold of a quotient, if its divisor's roots are subtracted from the sums.

part of power_sums

spec fn quotient_sum(added: [Int], subtracted: [Int], k: Int, count: Int) -> Int {
  if count <= 0 { return 0 }
  quotient_sum(added, subtracted, k, count - 1) + quotient_term(added, subtracted, count - 1) * (
    power_sum(added, k - count + 1) - power_sum(subtracted, k - count + 1)
  )
}

proof fn top_of_quotient(added: [Int], subtracted: [Int]) {
  decreases subtracted.size
  claim quotient_term(added, subtracted, 0) == 1

  outer_terms(added, 0)
  if subtracted.size > 0 { top_of_quotient(added, subtracted[..subtracted.size - 1]) }
}

proof fn sum_with_no_divisor(added: [Int], k: Int, count: Int) {
  decreases count
  claim quotient_sum(added, [], k, count) == true_sum(added, k, count)

  if count > 0 { sum_with_no_divisor(added, k, count - 1) }
}

proof fn sum_without_last_root(added: [Int], subtracted: [Int], k: Int, count: Int) {
  require subtracted.size > 0, 0 <= count <= k
  decreases count

  spec (others, last) = (subtracted[..subtracted.size - 1], subtracted[subtracted.size - 1])
  claim quotient_sum(added, others, k, count)
    == quotient_sum(added, subtracted, k, count)
      - last * quotient_sum(added, subtracted, k - 1, count - 1)
      + quotient_term(added, subtracted, count - 1) * last.power(k - count + 1)

  if count > 0 { sum_without_last_root(added, subtracted, k, count - 1) }
}

proof fn identity_for_quotients(added: [Int], subtracted: [Int], k: Int) {
  require k >= 0
  decreases (subtracted.size, k)
  claim quotient_sum(added, subtracted, k, k) == -k * quotient_term(added, subtracted, k)

  if subtracted.is_empty() {
    sum_with_no_divisor(added, k, k)
    newtons_identity(added, k)
  } else if k > 0 {
    identity_for_quotients(added, subtracted[..subtracted.size - 1], k)
    identity_for_quotients(added, subtracted, k - 1)
    sum_without_last_root(added, subtracted, k, k)
  }
}

// The divisor's roots can be taken in any order.
pub proof fn first_root_apart(added: [Int], subtracted: [Int], k: Int) {
  require subtracted.size > 0
  decreases (subtracted.size, max(k + 1, 0))
  claim quotient_term(added, subtracted, k)
    == quotient_term(added, subtracted[1..], k)
      + subtracted[0] * quotient_term(added, subtracted, k - 1)

  if k >= 0 and subtracted.size > 1 {
    first_root_apart(added, subtracted[..subtracted.size - 1], k)
    first_root_apart(added, subtracted, k - 1)
  }
}

pub proof fn whole_quotient_ends(added: [Int], k: Int) {
  require k > added.size
  claim quotient_term(added, [], k) == 0

  outer_terms(added, k)
}

// Dividing by x - root is Horner's rule.
proof fn quotient_by_one_root(added: [Int], root: Int, k: Int) {
  decreases max(k + 1, 0)
  claim quotient_term(added, [root], k) == top_value(added, k + 1, root)

  if k >= 0 { quotient_by_one_root(added, root, k - 1) }
}

pub proof fn remainder_by_one_root(added: [Int], root: Int) {
  claim quotient_term(added, [root], added.size) == product_at(added, root)

  quotient_by_one_root(added, root, added.size)
  true_terms_make_the_product(added, root)
}
