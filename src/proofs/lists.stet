// A fact about lists, for the proofs that order doesn't matter.

pub proof fn same_items_are_a_permutation<T: Exact, K: Exact>(a: [T], b: [T], key: fn(T) -> K) {
  require a.all_distinct(key) and b.all_distinct(key)
  require every item in a {
    any other in b { identical(item, other) }
  }

  require every item in b {
    any other in a { identical(item, other) }
  }

  claim is_permutation(a, b)
}
