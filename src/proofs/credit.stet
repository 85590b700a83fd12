// Why what's known of the pairs holds of the verdicts too.
part of contest

proof fn pairs_waste_no_evidence(
  pairs: [Edge],
  entries: [Entry],
  verdicts: [Verdict],
  tolerance: Tolerance,
) {
  require has_just_pairs(verdicts, pairs), are_all_fair(entries, verdicts, tolerance)
  require misses_no_right_copy(pairs, entries, tolerance),
    misses_no_chance(pairs, entries, tolerance)
  require misses_no_pair(pairs, entries, tolerance)
  require misses_no_uncounted_chance(pairs, entries, tolerance)
  claim wastes_no_evidence(entries, verdicts, tolerance)

  prove every index in 0..entries.size {
    if is_in_right_pair(index, pairs, entries) {
      is_right_or_copied_right(index, entries, verdicts)
    }
  }

  prove every a in 0..entries.size {
    every b in 0..entries.size {
      if gives_way(a, b, entries, tolerance) and has_confirmed_twin(a, pairs, entries, tolerance) {
        yields_to_confirmed_twin(a, b, entries, verdicts, tolerance)
      }
    }
  }
}

proof fn twins_earn_once(
  pairs: [Edge],
  entries: [Entry],
  verdicts: [Verdict],
  tolerance: Tolerance,
) {
  require is_safe_pairing(pairs, entries, tolerance), has_just_pairs(verdicts, pairs)
  require are_all_fair(entries, verdicts, tolerance)
  claim credits_no_contact_twice(entries, verdicts, tolerance)

  prove every a, mine in entries {
    every c, twin in entries {
      if c != a and are_twins(mine, twin, tolerance) and verdicts[c] is :confirmed(_) {
        has_confirmed_twin(a, pairs, entries, tolerance)
      }
    }
  }

  // If the other log didn't show both contacts, one of two confirmed twins would have given way.
  prove every a, verdict in verdicts {
    if verdict is :confirmed(b) {
      could_earn_credit(a, b, entries, tolerance)
        and not (gives_way(a, b, entries, tolerance)
          and has_confirmed_twin(a, pairs, entries, tolerance))
    }
  }
}

proof fn most_right_confirms_most(
  pairs: [Edge],
  entries: [Entry],
  verdicts: [Verdict],
  tolerance: Tolerance,
) {
  require builds_on_best(pairs, entries, tolerance)
  require confirmed_count(verdicts) == total_credits(pairs, entries)
  claim confirms_most(entries, verdicts, tolerance)

  // If every entry counts, each one that's right earns credit.
  if every entry in entries { counts(entry) } {
    prove every some_pairs: List<Edge> {
      total_credits(some_pairs, entries) == total_right(some_pairs, entries)
    } by {
      prove every pair in some_pairs { pair_credits(pair, entries) == pair_right(pair, entries) }
    }
  }
}
