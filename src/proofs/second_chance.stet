// Why the pairs that are added after the second chances undo nothing.
part of second_chance

proof fn adding_pairs_loses_nothing(first: [Edge], pairs: [Edge], entries: [Entry]) {
  require first.is_prefix_of(pairs)
  claim total_right(pairs, entries) >= total_right(first, entries)
  claim total_credits(pairs, entries) >= total_credits(first, entries)
  claim every pair in first { pairs.has(pair) }
  claim every index: Int {
    if is_in_earning_pair(index, first, entries) { is_in_earning_pair(index, pairs, entries) }
  }

  claim every index: Int {
    if is_in_right_pair(index, first, entries) { is_in_right_pair(index, pairs, entries) }
  }
}

proof fn only_earning_pairs_replace(
  best: [Edge],
  kept: [Edge],
  after_counted: [Edge],
  pairs: [Edge],
  entries: [Entry],
) {
  require is_matching(best), after_counted.is_prefix_of(pairs)
  require every pair in kept { best.has(pair) and after_counted.has(pair) }
  require every pair in after_counted { kept.has(pair) or pair_credits(pair, entries) > 0 }
  require every pair in best { pairs.has(pair) or not is_apart(pair, after_counted) }
  claim every pair in best {
    pairs.has(pair)
      or is_in_earning_pair(pair.a, pairs, entries)
      or is_in_earning_pair(pair.b, pairs, entries)
  }
}

proof fn later_pairs_earn_nothing(
  first: [Edge],
  pairs: [Edge],
  entries: [Entry],
  tolerance: Tolerance,
) {
  require is_safe_pairing(first, entries, tolerance),
    misses_no_right_copy(first, entries, tolerance)
  require misses_no_chance(first, entries, tolerance)
  require is_matching(pairs), first.is_prefix_of(pairs)
  require every pair in pairs {
    first.has(pair)
      or (is_allowed(pair, entries, tolerance) and is_apart(pair, first))
      or is_uncounted_chance(pair.a, pair.b, first, entries, tolerance)
  }

  claim is_safe_pairing(pairs, entries, tolerance)
  claim misses_no_right_copy(pairs, entries, tolerance)
  claim misses_no_chance(pairs, entries, tolerance)

  // Any allowed pair that earns credit had one of its entries taken already.
  prove every pair in pairs { first.has(pair) or pair_credits(pair, entries) == 0 }

  // So no more twins are confirmed.
  prove every a in 0..entries.size {
    has_confirmed_twin(a, pairs, entries, tolerance)
      == has_confirmed_twin(a, first, entries, tolerance)
  }
}

proof fn allowed_are_used(allowed: [Edge], pairs: [Edge], entries: [Entry], tolerance: Tolerance) {
  require has_every_allowed(allowed, entries, tolerance)
  require every edge in allowed { not is_apart(edge, pairs) }
  claim misses_no_pair(pairs, entries, tolerance)
}

proof fn uncounted_chances_are_used(
  chances: [Edge],
  first: [Edge],
  pairs: [Edge],
  entries: [Entry],
  tolerance: Tolerance,
) {
  require are_uncounted_chances(chances, first, entries, tolerance), first.is_prefix_of(pairs)
  require every edge in chances { not is_apart(edge, pairs) }
  claim misses_no_uncounted_chance(pairs, entries, tolerance)
}
