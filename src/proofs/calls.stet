// Why the characters that two calls begin with can be skipped.
part of calls

proof fn same_start_is_free<T: Exact>(a: [T], b: [T]) {
  require a.size > 0, b.size > 0, a[0] == b[0]
  claim edit_distance(a, b) == edit_distance(a[1..], b[1..])

  dropping_costs_one(a, b[1..])
  dropping_costs_one(b, a[1..])
  distance_is_mutual(a[1..], b)
  distance_is_mutual(a[1..], b[1..])
}

proof fn dropping_costs_one<T: Exact>(a: [T], b: [T]) {
  require a.size > 0
  claim edit_distance(a[1..], b) <= edit_distance(a, b) + 1
  decreases b.size

  if b.size > 0 { dropping_costs_one(a, b[1..]) }
}

proof fn distance_is_mutual<T: Exact>(a: [T], b: [T]) {
  claim edit_distance(a, b) == edit_distance(b, a)
  decreases a.size + b.size

  if a.size > 0 and b.size > 0 {
    distance_is_mutual(a[1..], b[1..])
    distance_is_mutual(a[1..], b)
    distance_is_mutual(a, b[1..])
  }
}
