// Why the best pairing wastes no evidence: otherwise, breaking up the pairs that hold the two
// entries, and pairing those two, would give a better one.
part of contest

spec fn overlaps(pair: Edge, other: Edge) -> Bool {
  touches(pair, other.a) or touches(pair, other.b)
}

spec fn apart_from(pairs: [Edge], wanted: Edge) -> [Edge] {
  pairs.filter(pair => not overlaps(pair, wanted))
}

proof fn best_wastes_no_evidence(
  pairs: [Edge],
  entries: [Entry],
  verdicts: [Verdict],
  tolerance: Tolerance,
) {
  require is_best_pairing(pairs, entries, tolerance), has_just_pairs(verdicts, pairs)
  require are_all_fair(entries, verdicts, tolerance), entries.size <= 1 << 48
  claim wastes_no_evidence(entries, verdicts, tolerance)

  prove every a in 0..entries.size {
    every b in 0..entries.size { is_evidence_used(a, b, entries, verdicts, tolerance) }
  } by {
    if are_pairable(a, b, entries, tolerance) {
      evidence_is_used(Edge { a, b, weight: 0 }, pairs, entries, verdicts, tolerance)
    }
  }
}

proof fn evidence_is_used(
  wanted: Edge,
  pairs: [Edge],
  entries: [Entry],
  verdicts: [Verdict],
  tolerance: Tolerance,
) {
  require is_best_pairing(pairs, entries, tolerance), has_just_pairs(verdicts, pairs)
  require are_all_fair(entries, verdicts, tolerance), entries.size <= 1 << 48
  require is_allowed(wanted, entries, tolerance)
  claim is_evidence_used(wanted.a, wanted.b, entries, verdicts, tolerance)

  rival = apart_from(pairs, wanted) + [wanted]
  swap_is_allowed(wanted, pairs, entries, tolerance)
  fewer_edges_than_nodes(rival, entries.size)
  prove is_no_better(rival, pairs, entries)
  if not is_evidence_used(wanted.a, wanted.b, entries, verdicts, tolerance) {
    if entries[wanted.a].call == entries[wanted.b].station
        and entries[wanted.a].received == entries[wanted.b].sent {
      prove every pair in pairs {
        if overlaps(pair, wanted) { pair_credits(pair, entries) == 0 }
      }

      // So breaking them up loses nothing, and the new pair gains a credit.
      prove total_credits(apart_from(pairs, wanted), entries) == total_credits(pairs, entries)
    } else {
      prove every pair in pairs { not overlaps(pair, wanted) }

      // So nothing is broken up, and the new pair wins the tie.
      prove total_score(rival, entries) > total_score(pairs, entries)
    }
  }
}

proof fn swap_is_allowed(wanted: Edge, pairs: [Edge], entries: [Entry], tolerance: Tolerance) {
  require is_pairing(pairs, entries, tolerance), is_allowed(wanted, entries, tolerance)
  claim is_pairing(apart_from(pairs, wanted) + [wanted], entries, tolerance)
}

proof fn twins_earn_once(
  pairs: [Edge],
  entries: [Entry],
  verdicts: [Verdict],
  tolerance: Tolerance,
) {
  require is_pairing(pairs, entries, tolerance), has_just_pairs(verdicts, pairs)
  require are_all_fair(entries, verdicts, tolerance)
  claim credits_no_contact_twice(entries, verdicts, tolerance)

  // If the other log didn't show both contacts, one of two confirmed twins would have given way.
  prove every a, verdict in verdicts {
    if verdict is :confirmed(b) {
      could_earn_credit(a, b, entries, tolerance) and not gives_way(a, b, entries, tolerance)
    }
  }
}
