// Why the heaviest matching of the candidates is the best pairing: every allowed pair is a
// candidate, and all the tie-breaking together weighs less than one entry that's right.
part of pairing

// Whether `candidate_pairs` finds the pair when it looks at entry a.
spec fn is_found_from(entries: [Entry], a: Int, b: Int, tolerance: Tolerance) -> Bool {
  0 <= a < entries.size
    and 0 <= b < entries.size
    and could_be_one_contact(entries[a], entries[b], tolerance)
    and entries[a].call == entries[b].station
    and (a < b or entries[b].call != entries[a].station)
}

spec fn has_every_pair(edges: [Edge], entries: [Entry], done: Int, tolerance: Tolerance) -> Bool {
  every a in 0..done {
    every b in 0..entries.size {
      if is_found_from(entries, a, b, tolerance) { has_edge(edges, a, b) }
    }
  }
}

spec fn is_weighed(edge: Edge, entries: [Entry]) -> Bool {
  edge.weight == right_weight(entries) * pair_right(edge, entries) + pair_score(edge, entries)
}

spec fn right_weight(entries: [Entry]) -> Int { entries.size * max_tie_score + 1 }

// The candidate that joins the same entries as a pair.
spec fn as_candidate(pair: Edge, edges: [Edge]) -> Edge {
  edges.first_where(edge => joins(edge, pair.a, pair.b)) else pair
}

proof fn heaviest_is_best(
  entries: [Entry],
  tolerance: Tolerance,
  edges: [Edge],
  chosen: [Edge],
  rival: [Edge],
) {
  require has_every_allowed(edges, entries, tolerance)
  require every edge in edges { is_weighed(edge, entries) }
  require is_heaviest(chosen, edges), chosen.size <= entries.size
  require is_pairing(rival, entries, tolerance), rival.size <= entries.size
  claim is_no_better(rival, chosen, entries)

  weighed = rival.map(pair => as_candidate(pair, edges))
  prove every pair in rival { has_edge(edges, pair.a, pair.b) }

  same_ends_are_as_good(weighed, rival, entries)
  heavier_is_better(weighed, chosen, entries)
}

proof fn same_ends_are_as_good(weighed: [Edge], rival: [Edge], entries: [Entry]) {
  require weighed.size == rival.size, is_matching(rival)
  require every i, edge in weighed { joins(edge, rival[i].a, rival[i].b) }
  claim is_matching(weighed)
  claim total_right(weighed, entries) == total_right(rival, entries)
  claim total_score(weighed, entries) == total_score(rival, entries)
  decreases rival.size

  if rival.size > 0 {
    same_ends_are_as_good(weighed[..rival.size - 1], rival[..rival.size - 1], entries)
  }
}

proof fn heavier_is_better(light: [Edge], heavy: [Edge], entries: [Entry]) {
  require every pair in light { is_weighed(pair, entries) }
  require every pair in heavy { is_weighed(pair, entries) }
  require heavy.size <= entries.size, total_weight(light) <= total_weight(heavy)
  claim is_no_better(light, heavy, entries)

  weight_follows_right(light, entries)
  weight_follows_right(heavy, entries)

  // All the tie-breaking together weighs less than one entry that's right.
  prove right_weight(entries) * total_right(light, entries)
    < right_weight(entries) * (total_right(heavy, entries) + 1)
}

proof fn weight_follows_right(pairs: [Edge], entries: [Entry]) {
  require every pair in pairs { is_weighed(pair, entries) }
  claim total_weight(pairs)
    == right_weight(entries) * total_right(pairs, entries) + total_score(pairs, entries)
  claim 0 <= total_score(pairs, entries) <= max_tie_score * pairs.size
  decreases pairs.size

  if pairs.size > 0 { weight_follows_right(pairs[..pairs.size - 1], entries) }
}
