// Why the heaviest matching of the candidates is the best pairing: every allowed pair is a
// candidate, and all the tie-breaking together weighs less than one credit.
part of pairing

// Whether `fitting_pairs` finds the pair when it looks at entry a.
spec fn is_found_from(entries: [Entry], a: Int, b: Int, tolerance: Tolerance) -> Bool {
  0 <= a < entries.size
    and 0 <= b < entries.size
    and could_be_one_contact(entries[a], entries[b], tolerance)
    and entries[a].call == entries[b].station
    and (a < b or entries[b].call != entries[a].station)
}

spec fn has_every_pair(edges: [Edge], entries: [Entry], done: Int, tolerance: Tolerance) -> Bool {
  every a in 0..done {
    every b in 0..entries.size {
      if is_found_from(entries, a, b, tolerance) { has_edge(edges, a, b) }
    }
  }
}

pub spec fn has_every_allowed(edges: [Edge], entries: [Entry], tolerance: Tolerance) -> Bool {
  every a in 0..entries.size {
    every b in 0..entries.size {
      if are_pairable(a, b, entries, tolerance) { has_edge(edges, a, b) }
    }
  }
}

spec fn is_weighed(edge: Edge, entries: [Entry]) -> Bool {
  edge.weight == credit_weight(entries) * pair_credits(edge, entries) + pair_score(edge, entries)
}

spec fn credit_weight(entries: [Entry]) -> Int { entries.size * best_fit + 1 }

// The candidate that joins the same entries as a pair.
spec fn as_candidate(pair: Edge, edges: [Edge]) -> Edge {
  edges.first_where(edge => joins(edge, pair.a, pair.b)) else pair
}

proof fn heaviest_is_best(
  entries: [Entry],
  tolerance: Tolerance,
  edges: [Edge],
  chosen: [Edge],
  rival: [Edge],
) {
  require has_every_allowed(edges, entries, tolerance)
  require every edge in edges { is_weighed(edge, entries) }
  require is_heaviest(chosen, edges), chosen.size <= entries.size
  require is_pairing(rival, entries, tolerance), rival.size <= entries.size
  claim is_no_better(rival, chosen, entries)

  weighed = rival.map(pair => as_candidate(pair, edges))
  prove every pair in rival { has_edge(edges, pair.a, pair.b) }

  same_ends_are_as_good(weighed, rival, entries)
  heavier_is_better(weighed, chosen, entries)
}

proof fn same_ends_are_as_good(weighed: [Edge], rival: [Edge], entries: [Entry]) {
  require weighed.size == rival.size, is_matching(rival)
  require every i, edge in weighed { joins(edge, rival[i].a, rival[i].b) }
  claim is_matching(weighed)
  claim total_credits(weighed, entries) == total_credits(rival, entries)
  claim total_score(weighed, entries) == total_score(rival, entries)
  decreases rival.size

  if rival.size > 0 {
    same_ends_are_as_good(weighed[..rival.size - 1], rival[..rival.size - 1], entries)
  }
}

proof fn heavier_is_better(light: [Edge], heavy: [Edge], entries: [Entry]) {
  require every pair in light { is_weighed(pair, entries) }
  require every pair in heavy { is_weighed(pair, entries) }
  require heavy.size <= entries.size, total_weight(light) <= total_weight(heavy)
  claim is_no_better(light, heavy, entries)

  weight_follows_credits(light, entries)
  weight_follows_credits(heavy, entries)

  // All the tie-breaking together weighs less than one credit.
  prove credit_weight(entries) * total_credits(light, entries)
    < credit_weight(entries) * (total_credits(heavy, entries) + 1)
}

proof fn weight_follows_credits(pairs: [Edge], entries: [Entry]) {
  require every pair in pairs { is_weighed(pair, entries) }
  claim total_weight(pairs)
    == credit_weight(entries) * total_credits(pairs, entries) + total_score(pairs, entries)
  claim 0 <= total_score(pairs, entries) <= best_fit * pairs.size
  decreases pairs.size

  if pairs.size > 0 { weight_follows_credits(pairs[..pairs.size - 1], entries) }
}
