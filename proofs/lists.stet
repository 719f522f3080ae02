// Lemmas about any list.

part of orientations

proof fn counts_add<T: Exact>(
  items: [T],
  left: fn(T) -> Bool,
  right: fn(T) -> Bool,
  either: fn(T) -> Bool,
) {
  require every item in items { Int(either(item)) == Int(left(item)) + Int(right(item)) }
  claim items.count(either) == items.count(left) + items.count(right)
}

proof fn counts_pair_up<A: Exact, B: Exact>(
  a: [A],
  in_a: fn(A) -> Bool,
  b: [B],
  in_b: fn(B) -> Bool,
) {
  require a.size == b.size, every i in 0..a.size { in_a(a[i]) == in_b(b[i]) }
  decreases a.size
  claim a.count(in_a) == b.count(in_b)

  if not a.is_empty() { counts_pair_up(a[..a.size - 1], in_a, b[..a.size - 1], in_b) }
}

proof fn at_most_one<T: Exact>(items: [T], matches: fn(T) -> Bool) {
  require every j in 0..items.size {
    every i in 0..j { not (matches(items[i]) and matches(items[j])) }
  }

  claim items.count(matches) <= 1
}

// A list with no repeats has no more matches than one that has all its items.
proof fn subset_counts_less<T: Exact>(some_of: [T], all: [T], matches: fn(T) -> Bool) {
  require some_of.all_distinct(item => item), every item in some_of { all.has(item) }
  claim some_of.count(matches) <= all.count(matches)

  pigeonhole(some_of.filter(matches), item => item, all.filter(matches))
}

// Parts that share nothing are together no larger than a whole that holds them.
proof fn parts_fit<T: Exact>(parts: [[T]], whole: [T]) {
  require every each in parts {
    each.all_distinct(item => item) and every item in each { whole.has(item) }
  }

  require every j in 0..parts.size {
    every i in 0..j {
      every item in parts[i] { not parts[j].has(item) }
    }
  }

  decreases parts.size
  claim parts.sum(each => each.size) <= whole.size

  last = parts.last() else return
  parts_fit(parts[..parts.size - 1], whole.filter(item => not last.has(item)))
  pigeonhole(last, item => item, whole.filter(item => last.has(item)))
}

proof fn filter_stays_distinct<T: Exact>(items: [T], keep: fn(T) -> Bool) {
  require items.all_distinct(item => item)
  claim items.filter(keep).all_distinct(item => item)
}
