// Lemmas which show that the order of a list depends only on what it holds.
part of agreement

pub spec fn is_in_order<T: Exact>(xs: [T], before: fn(T, T) -> Bool) -> Bool {
  every j in 0..xs.size {
    every i in 0..j { before(xs[i], xs[j]) and not before(xs[j], xs[i]) }
  }
}

// Two lists with the same items, both in a strict order, are the same list.
pub proof fn one_order<T: Exact>(a: [T], b: [T], before: fn(T, T) -> Bool) {
  require is_in_order(a, before), is_in_order(b, before)
  require every x in a {
    any y in b { identical(x, y) }
  }

  require every y in b {
    any x in a { identical(x, y) }
  }

  claim identical(a, b)
  decreases a.size

  if a.size > 0 { one_order(a[..a.size - 1], b[..b.size - 1], before) }
}

pub proof fn sorts_alike(a: [Date], b: [Date], a_sorted: [Date], b_sorted: [Date]) {
  require a.all_distinct(date => date), b.all_distinct(date => date)
  require every date: Date { a.has(date) == b.has(date) }
  require is_permutation(a_sorted, a),
    is_permutation(b_sorted, b),
    a_sorted.is_sorted(),
    b_sorted.is_sorted()
  claim a_sorted == b_sorted

  one_order(a_sorted, b_sorted, (x, y) => x < y)
}
