// Converts between the field's elements and the plain numbers that the tests compare them with.

import ./field { Element, element, prime }

pub fn elements(numbers: [Int]) -> List<Element> { numbers.map(n => element(n.floor_mod(prime))) }

pub fn values(terms: [Element]) -> List<Int> { terms.map(term => Int(term.value())) }
