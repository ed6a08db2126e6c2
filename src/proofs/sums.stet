// Plain facts about sums that have a term for each number below a count. None is about graphs.

import ../terms { has_no_repeats }

// The numbers are all different, and in `0..size`.
pub spec fn is_selection(numbers: [Int], size: Int) -> Bool {
  has_no_repeats(numbers) and every number in numbers { 0 <= number < size }
}

// A sum over some of the numbers is a sum over all of them, with 0 for the others.
pub proof fn sum_of_selection(count: Size, numbers: [Int], term: fn(Int) -> Int) {
  require is_selection(numbers, count)
  decreases numbers.size
  claim numbers.sum(term) == range_list(0, count).sum(i => if numbers.has(i) { term(i) } else { 0 })

  if numbers.last() is some(last) {
    rest = numbers[..numbers.size - 1]
    sum_of_selection(count, rest, term)
    sum_differs_at(
      range_list(0, count),
      last,
      i => if numbers.has(i) { term(i) } else { 0 },
      i => if rest.has(i) { term(i) } else { 0 },
    )
  }
}

// If some of the terms grow by 1, the sum grows by how many do.
pub proof fn terms_grow(
  count: Size,
  numbers: [Int],
  grows: fn(Int) -> Bool,
  before: fn(Int) -> Int,
  after: fn(Int) -> Int,
) {
  require is_selection(numbers, count)
  require every i in 0..count { after(i) == before(i) + Int(numbers.has(i) and grows(i)) }
  claim range_list(0, count).sum(after)
    == range_list(0, count).sum(before) + numbers.count(i => 0 <= i < count and grows(i))

  sum_of_selection(count, numbers, i => Int(0 <= i < count and grows(i)))
}

// If each term is made of two, so is the sum.
pub proof fn terms_add_up(
  count: Size,
  whole: fn(Int) -> Int,
  base: fn(Int) -> Int,
  added: fn(Int) -> Int,
) {
  require every i in 0..count { whole(i) == base(i) + added(i) and added(i) >= 0 }
  decreases count
  claim range_list(0, count).sum(whole)
    == range_list(0, count).sum(base) + range_list(0, count).sum(added)
  claim range_list(0, count).sum(added) >= 0

  if count > 0 { terms_add_up(count - 1, whole, base, added) }
}

// Adds up an inequality of this shape, with a term for each number below `count`.
pub proof fn inequalities_add_up(
  count: Size,
  factor: Int,
  first: fn(Int) -> Int,
  scaled: fn(Int) -> Int,
  last: fn(Int) -> Int,
  limit: fn(Int) -> Int,
) {
  require every i in 0..count { first(i) + factor * scaled(i) + last(i) <= limit(i) }
  decreases count
  claim range_list(0, count).sum(first)
      + factor * range_list(0, count).sum(scaled)
      + range_list(0, count).sum(last)
    <= range_list(0, count).sum(limit)

  if count > 0 {
    inequalities_add_up(count - 1, factor, first, scaled, last, limit)
  }
}

// Terms that aren't negative only add up to 0 if each is 0.
pub proof fn zero_sum(size: Int, term: fn(Int) -> Int) {
  require size >= 0 and every i in 0..size { term(i) >= 0 }
  decreases size
  claim range_list(0, size).sum(term) >= 0
  claim if range_list(0, size).sum(term) == 0 {
    every i in 0..size { term(i) == 0 }
  }

  if size > 0 { zero_sum(size - 1, term) }
}

// If all but two of the terms are 0, the sum is of just those.
pub proof fn sum_of_two_terms(size: Int, a: Int, b: Int, term: fn(Int) -> Int) {
  require size >= 0 and every i in 0..size { i == a or i == b or term(i) == 0 }
  decreases size
  claim range_list(0, size).sum(term)
    == (if 0 <= a < size { term(a) } else { 0 })
      + (if 0 <= b < size and b != a { term(b) } else { 0 })

  if size > 0 { sum_of_two_terms(size - 1, a, b, term) }
}
