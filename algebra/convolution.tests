import random
import ./plain

test "a product agrees with the plain one, wrapped around" {
  var rng = random.new(5)
  row_count = each(2, 4, 16)
  size = width * row_count
  terms = List.filled_by(size, _ => rng.below(field.prime))
  even_terms = List.filled_by(size / 2, _ => rng.below(field.prime))

  var expected = List.filled(size, 0)
  for k, term in plain.product(terms, even_terms.flat_map(term => [term, 0])) {
    expected[k % size] = (expected[k % size] + term) % field.prime
  }

  var series: List<Lane> = terms.map(term => Lane(element(term).scaled))
  factor = even_terms.map(term => element(term))
  Kernel.of(factor, row_count).multiply(edit series, proof_only(spread(factor, size)))
  for k, term in expected { expect rows.to_element(series[k]).value() == term }
}
