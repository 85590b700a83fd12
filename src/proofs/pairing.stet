// Why the heaviest matching of the candidates earns the most credit: every allowed pair is a
// candidate, and all the tie-breaking together weighs less than one credit.
part of pairing

spec fn joins(edge: Edge, a: Int, b: Int) -> Bool {
  (edge.a == a and edge.b == b) or (edge.a == b and edge.b == a)
}

spec fn has_edge(edges: [Edge], a: Int, b: Int) -> Bool {
  any edge in edges { joins(edge, a, b) }
}

// Whether `candidates` finds the pair when it looks at entry a.
spec fn is_found_from(entries: [Entry], a: Int, b: Int, tolerance: Tolerance) -> Bool {
  0 <= a < entries.size
    and 0 <= b < entries.size
    and could_be_one_contact(entries[a], entries[b], tolerance)
    and entries[a].call == entries[b].station
    and (a < b or entries[b].call != entries[a].station)
}

spec fn has_every_pair(edges: [Edge], entries: [Entry], done: Int, tolerance: Tolerance) -> Bool {
  every a in 0..done {
    every b in 0..entries.size {
      if is_found_from(entries, a, b, tolerance) { has_edge(edges, a, b) }
    }
  }
}

spec fn is_weighed(edge: Edge, entries: [Entry]) -> Bool {
  0 <= edge.weight - credit_weight(entries) * pair_credits(edge, entries) <= best_fit
}

spec fn credit_weight(entries: [Entry]) -> Int { entries.size * best_fit + 1 }

// The candidate that joins the same entries as a pair.
spec fn as_candidate(pair: Edge, edges: [Edge]) -> Edge {
  edges.first_where(edge => joins(edge, pair.a, pair.b)) else pair
}

proof fn heaviest_earns_most(
  entries: [Entry],
  tolerance: Tolerance,
  edges: [Edge],
  chosen: [Edge],
  rival: [Edge],
) {
  require has_every_pair(edges, entries, entries.size, tolerance)
  require every edge in edges { is_weighed(edge, entries) }
  require is_heaviest(chosen, edges), chosen.size <= entries.size
  require is_pairing(rival, entries, tolerance), rival.size <= entries.size
  claim total_credits(rival, entries) <= total_credits(chosen, entries)

  weighed = rival.map(pair => as_candidate(pair, edges))
  prove every pair in rival { has_edge(edges, pair.a, pair.b) } by {
    is_candidate(entries, tolerance, edges, pair)
  }

  prove every i, edge in weighed { joins(edge, rival[i].a, rival[i].b) and edges.has(edge) }
  prove is_matching_of(weighed, edges)
  prove total_weight(weighed) <= total_weight(chosen)
  prove every pair in rival {
    pair_credits(as_candidate(pair, edges), entries) == pair_credits(pair, entries)
  }

  prove total_credits(weighed, entries) == total_credits(rival, entries)
  weight_follows_credits(weighed, entries)
  weight_follows_credits(chosen, entries)
  prove credit_weight(entries) * total_credits(rival, entries)
    < credit_weight(entries) * (total_credits(chosen, entries) + 1)
}

proof fn is_candidate(entries: [Entry], tolerance: Tolerance, edges: [Edge], pair: Edge) {
  require has_every_pair(edges, entries, entries.size, tolerance)
  require is_allowed(pair, entries, tolerance)
  claim has_edge(edges, pair.a, pair.b)
}

proof fn weight_follows_credits(pairs: [Edge], entries: [Entry]) {
  require every pair in pairs { is_weighed(pair, entries) }
  claim 0
    <= total_weight(pairs) - credit_weight(entries) * total_credits(pairs, entries)
    <= best_fit * pairs.size
  decreases pairs.size

  if pairs.size > 0 { weight_follows_credits(pairs[..pairs.size - 1], entries) }
}
