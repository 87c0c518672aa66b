// Lemmas about lists, for the proofs about both updates and shipments. Nothing here runs.

pub spec fn has_no_repeats<T: Exact + Equal>(items: [T]) -> Bool {
  every j in 0..items.size {
    every i in 0..j { items[i] != items[j] }
  }
}

// A sum can be split between some of its items, in any order, and the rest.
pub proof fn sum_splits<T: Exact + Equal>(whole: [T], part: [T], amount: fn(T) -> Int) {
  require has_no_repeats(whole), has_no_repeats(part), every item in part { whole.has(item) }
  decreases whole.size
  claim whole.sum(amount) == part.sum(amount) + whole.filter(item => not part.has(item)).sum(amount)

  if whole.last() is some(last) {
    spec front = whole[..whole.size - 1]
    if part.find(last) is some(at) {
      spec others = part.without(at)
      sum_splits(front, others, amount)
      filter_same(front, item => not part.has(item), item => not others.has(item))
    } else {
      sum_splits(front, part, amount)
    }
  }
}

pub proof fn sums_add<T: Exact>(
  items: [T],
  first: fn(T) -> Int,
  second: fn(T) -> Int,
  both: fn(T) -> Int,
) {
  require every item in items { first(item) + second(item) == both(item) }
  claim items.sum(first) + items.sum(second) == items.sum(both)
}
