// Lemmas about counts and sums, which have nothing to do with hide-and-seek.

pub proof fn counts_match<A: Exact, B: Exact>(a: [A], f: fn(A) -> Bool, b: [B], g: fn(B) -> Bool) {
  require a.size == b.size, every i in 0..a.size { f(a[i]) == g(b[i]) }
  claim a.count(f) == b.count(g)

  if a.size > 0 { counts_match(a[..a.size - 1], f, b[..b.size - 1], g) }
}

pub proof fn count_of_filter<T: Exact>(
  xs: [T],
  keep: fn(T) -> Bool,
  f: fn(T) -> Bool,
  both: fn(T) -> Bool,
) {
  require every x in xs { both(x) == (keep(x) and f(x)) }
  claim xs.filter(keep).count(f) == xs.count(both)

  if xs.size > 0 { count_of_filter(xs[..xs.size - 1], keep, f, both) }
}

pub proof fn count_splits<T: Exact>(
  xs: [T],
  whole: fn(T) -> Bool,
  some_of: fn(T) -> Bool,
  the_rest: fn(T) -> Bool,
) {
  require every x in xs { Int(whole(x)) == Int(some_of(x)) + Int(the_rest(x)) }
  claim xs.count(whole) == xs.count(some_of) + xs.count(the_rest)

  if xs.size > 0 { count_splits(xs[..xs.size - 1], whole, some_of, the_rest) }
}

pub proof fn terms_are_within_sum<T: Exact>(xs: [T], term: fn(T) -> Int) {
  require every x in xs { term(x) >= 0 }
  claim xs.sum(term) >= 0 and every x in xs { term(x) <= xs.sum(term) }

  if xs.size > 0 { terms_are_within_sum(xs[..xs.size - 1], term) }
}
