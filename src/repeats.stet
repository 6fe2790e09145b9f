// Sums in which equal items count only once.

// Whether an earlier item equals this one.
pub spec fn is_repeat<T: Exact + Equal>(items: [T], at: Int) -> Bool {
  require 0 <= at < items.size

  any earlier in 0..at { items[earlier] == items[at] }
}

// Adds up a measure of the items, leaving out any repeats.
pub fn sum_once_each<T: Equal>(items: [T], measure: fn(T) -> Int) -> Int {
  var total = 0
  for at, item in items {
    if not items[..at].has(item) { total += measure(item) }
  }

  total
}
