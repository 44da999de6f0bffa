// Why a set of notices has only one standard order: no two notices have the same sort key.

part of notice

internal spec fn has_no_repeats(notices: [Notice]) -> Bool {
  every i in 0..notices.size {
    every j in 0..i { notices[i] != notices[j] }
  }
}

proof fn keys_differ(a: Notice, b: Notice) {
  claim a == b or sort_key(a) < sort_key(b) or sort_key(b) < sort_key(a)
}

proof fn keys_rise(notices: [Notice]) {
  require has_no_repeats(notices)
  claim in_standard_order(notices).strictly_sorted((a, b) => sort_key(a) < sort_key(b))

  sorted = in_standard_order(notices)
  prove has_no_repeats(sorted)
  prove every j in 0..sorted.size {
    every i in 0..j { sort_key(sorted[i]) < sort_key(sorted[j]) }
  } by {
    keys_differ(sorted[i], sorted[j])
    prove not sort_key(sorted[j]) < sort_key(sorted[i])
  }
}

internal proof fn one_standard_order(a: [Notice], b: [Notice]) {
  require has_no_repeats(a), has_no_repeats(b)
  require every notice in a { b.has(notice) }, every notice in b { a.has(notice) }
  claim in_standard_order(a) == in_standard_order(b)

  // Both lists come out strictly sorted, and they have the same members.
  keys_rise(a)
  keys_rise(b)  // The prover can find this half by itself.
  same_members_sorted(
    in_standard_order(a),
    in_standard_order(b),
    (x, y) => sort_key(x) < sort_key(y),
  )
}
