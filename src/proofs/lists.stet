// A fact about lists, for the proofs that order doesn't matter.

pub proof fn same_items_are_a_permutation<T: Exact, K: Exact>(a: [T], b: [T], key: fn(T) -> K) {
  require a.all_distinct(key) and b.all_distinct(key)
  require every item in a {
    any other in b { identical(item, other) }
  }

  require every item in b {
    any other in a { identical(item, other) }
  }

  claim is_permutation(a, b)

  prove every item in a + b { a.count_of(item) == 1 and b.count_of(item) == 1 } by {
    is_there_once(item, a, key)
    is_there_once(item, b, key)
  }
}

proof fn is_there_once<T: Exact, K: Exact>(item: T, items: [T], key: fn(T) -> K) {
  require items.all_distinct(key)

  claim items.count_of(item) == Int(any other in items { identical(item, other) })
}
