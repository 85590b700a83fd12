// Why the characters that two calls begin with can be skipped, and ASCII compared by its bytes.
part of calls

proof fn same_start_is_free<T: Exact>(a: [T], b: [T]) {
  require a.size > 0, b.size > 0, a[0] == b[0]
  claim edit_distance(a, b) == edit_distance(a[1..], b[1..])

  dropping_costs_one(a, b[1..])  // Adding b's first character is no cheaper than keeping it,
  dropping_costs_one(b, a[1..])  // and nor is dropping a's,
  distance_is_mutual(a[1..], b)
  distance_is_mutual(a[1..], b[1..])  // which is the same fact the other way round.
}

proof fn dropping_costs_one<T: Exact>(a: [T], b: [T]) {
  require a.size > 0
  claim edit_distance(a[1..], b) <= edit_distance(a, b) + 1
  decreases b.size

  if b.size > 0 { dropping_costs_one(a, b[1..]) }
}

proof fn distance_is_mutual<T: Exact>(a: [T], b: [T]) {
  claim edit_distance(a, b) == edit_distance(b, a)
  decreases a.size + b.size

  if a.size > 0 and b.size > 0 {
    distance_is_mutual(a[1..], b[1..])
    distance_is_mutual(a[1..], b)
    distance_is_mutual(a, b[1..])
  }
}

proof fn ascii_is_its_chars(text: [u8]) {
  require every byte in text { byte < 128 }
  claim utf8_chars(text) == text.map(byte => Int(byte))
  decreases text.size

  if text.size > 0 { ascii_is_its_chars(text[1..]) }
}

proof fn same_matches_same_distance<T: Exact, U: Exact>(a: [T], b: [T], c: [U], d: [U]) {
  require a.size == c.size, b.size == d.size
  require every i in 0..a.size {
    every j in 0..b.size { (a[i] == b[j]) == (c[i] == d[j]) }
  }

  claim edit_distance(a, b) == edit_distance(c, d)
  decreases a.size + b.size

  if a.size > 0 and b.size > 0 {
    same_matches_same_distance(a[1..], b[1..], c[1..], d[1..])
    same_matches_same_distance(a[1..], b, c[1..], d)
    same_matches_same_distance(a, b[1..], c, d[1..])
  }
}
