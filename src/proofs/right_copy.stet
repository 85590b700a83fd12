// Why the best pairing misses no right copy: otherwise, breaking up the pairs that hold the two
// entries, and pairing those two, would give a better one.
part of pairing

spec fn overlaps(pair: Edge, other: Edge) -> Bool {
  touches(pair, other.a) or touches(pair, other.b)
}

spec fn apart_from(pairs: [Edge], wanted: Edge) -> [Edge] {
  pairs.filter(pair => not overlaps(pair, wanted))
}

proof fn best_misses_no_right_copy(pairs: [Edge], entries: [Entry], tolerance: Tolerance) {
  require is_best_pairing(pairs, entries, tolerance), entries.size <= 1 << 48
  claim misses_no_right_copy(pairs, entries, tolerance)

  prove every a, mine in entries {
    every b, theirs in entries {
      if are_pairable(a, b, entries, tolerance) and copied_both(mine, theirs) {
        is_in_right_pair(a, pairs, entries) or is_in_right_pair(b, pairs, entries)
      }
    }
  } by {
    if are_pairable(a, b, entries, tolerance) and copied_both(mine, theirs) {
      right_copy_is_used(Edge { a, b, weight: 0 }, pairs, entries, tolerance)
    }
  }
}

proof fn right_copy_is_used(wanted: Edge, pairs: [Edge], entries: [Entry], tolerance: Tolerance) {
  require is_best_pairing(pairs, entries, tolerance), entries.size <= 1 << 48
  require is_allowed(wanted, entries, tolerance), pair_right(wanted, entries) > 0
  claim is_in_right_pair(wanted.a, pairs, entries) or is_in_right_pair(wanted.b, pairs, entries)

  rival = apart_from(pairs, wanted) + [wanted]
  swap_is_allowed(wanted, pairs, entries, tolerance)
  fewer_edges_than_nodes(rival, entries.size)
  if not is_in_right_pair(wanted.a, pairs, entries)
      and not is_in_right_pair(wanted.b, pairs, entries) {
    // The pairs that hold the two entries have no entry right.
    prove every pair in pairs {
      if overlaps(pair, wanted) { pair_right(pair, entries) == 0 }
    }

    // So breaking them up loses nothing, and the new pair gains one.
    prove total_right(apart_from(pairs, wanted), entries) == total_right(pairs, entries)
  }
}

proof fn swap_is_allowed(wanted: Edge, pairs: [Edge], entries: [Entry], tolerance: Tolerance) {
  require is_pairing(pairs, entries, tolerance), is_allowed(wanted, entries, tolerance)
  claim is_pairing(apart_from(pairs, wanted) + [wanted], entries, tolerance)
}
