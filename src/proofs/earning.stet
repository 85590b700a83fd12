// Why the best pairing misses no credit: otherwise, breaking up the pairs that hold the two
// entries, and pairing those two, would give a better one.
part of pairing

spec fn overlaps(pair: Edge, other: Edge) -> Bool {
  touches(pair, other.a) or touches(pair, other.b)
}

spec fn apart_from(pairs: [Edge], wanted: Edge) -> [Edge] {
  pairs.filter(pair => not overlaps(pair, wanted))
}

proof fn best_misses_no_credit(pairs: [Edge], entries: [Entry], tolerance: Tolerance) {
  require is_best_pairing(pairs, entries, tolerance), entries.size <= 1 << 48
  claim misses_no_credit(pairs, entries, tolerance)

  prove every a, mine in entries {
    every b, theirs in entries {
      if are_pairable(a, b, entries, tolerance) and earns_credit(mine, theirs) {
        is_in_earning_pair(a, pairs, entries) or is_in_earning_pair(b, pairs, entries)
      }
    }
  } by {
    if are_pairable(a, b, entries, tolerance) and earns_credit(mine, theirs) {
      credit_is_earned(Edge { a, b, weight: 0 }, pairs, entries, tolerance)
    }
  }
}

proof fn credit_is_earned(wanted: Edge, pairs: [Edge], entries: [Entry], tolerance: Tolerance) {
  require is_best_pairing(pairs, entries, tolerance), entries.size <= 1 << 48
  require is_allowed(wanted, entries, tolerance), pair_credits(wanted, entries) > 0
  claim is_in_earning_pair(wanted.a, pairs, entries) or is_in_earning_pair(wanted.b, pairs, entries)

  rival = apart_from(pairs, wanted) + [wanted]
  swap_is_allowed(wanted, pairs, entries, tolerance)
  fewer_edges_than_nodes(rival, entries.size)
  if not is_in_earning_pair(wanted.a, pairs, entries)
      and not is_in_earning_pair(wanted.b, pairs, entries) {
    // The pairs that hold the two entries earn nothing.
    prove every pair in pairs {
      if overlaps(pair, wanted) { pair_credits(pair, entries) == 0 }
    }

    // So breaking them up loses nothing, and the new pair gains a credit.
    prove total_credits(apart_from(pairs, wanted), entries) == total_credits(pairs, entries)
  }
}

proof fn swap_is_allowed(wanted: Edge, pairs: [Edge], entries: [Entry], tolerance: Tolerance) {
  require is_pairing(pairs, entries, tolerance), is_allowed(wanted, entries, tolerance)
  claim is_pairing(apart_from(pairs, wanted) + [wanted], entries, tolerance)
}
