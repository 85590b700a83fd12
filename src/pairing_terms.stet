// The terms in which both the best pairing and the second chances make their claims.
import ./entry { Entry }
import ./evidence { Tolerance, copied_both, could_be_one_contact, counts }
import ./matching { Edge, has_edge, is_matching, touches }
import ./twins { risks_second_credit }

pub spec fn are_pairable(a: Int, b: Int, entries: [Entry], tolerance: Tolerance) -> Bool {
  0 <= a < entries.size
    and 0 <= b < entries.size
    and could_be_one_contact(entries[a], entries[b], tolerance)
    and not risks_second_credit(a, b, entries, tolerance)
}

pub spec fn is_allowed(pair: Edge, entries: [Entry], tolerance: Tolerance) -> Bool {
  are_pairable(pair.a, pair.b, entries, tolerance)
}

pub spec fn has_every_allowed(edges: [Edge], entries: [Entry], tolerance: Tolerance) -> Bool {
  every a in 0..entries.size {
    every b in 0..entries.size {
      if are_pairable(a, b, entries, tolerance) { has_edge(edges, a, b) }
    }
  }
}

// No entry is in two pairs, and the evidence allows each pair. The weights are ignored.
pub spec fn is_pairing(pairs: [Edge], entries: [Entry], tolerance: Tolerance) -> Bool {
  is_matching(pairs) and every pair in pairs { is_allowed(pair, entries, tolerance) }
}

// How many of a pair's two entries have the call and the exchange right, whether or not they count.
pub spec fn pair_right(pair: Edge, entries: [Entry]) -> Int {
  a = entries.get(pair.a) else return 0
  b = entries.get(pair.b) else return 0
  Int(a.call == b.station and a.received == b.sent)
    + Int(b.call == a.station and b.received == a.sent)
}

pub spec fn total_right(pairs: [Edge], entries: [Entry]) -> Int {
  pairs.sum(pair => pair_right(pair, entries))
}

// How many of a pair's two entries are confirmed by it.
pub spec fn pair_credits(pair: Edge, entries: [Entry]) -> Int {
  a = entries.get(pair.a) else return 0
  b = entries.get(pair.b) else return 0
  Int(counts(a) and a.call == b.station and a.received == b.sent)
    + Int(counts(b) and b.call == a.station and b.received == a.sent)
}

pub spec fn total_credits(pairs: [Edge], entries: [Entry]) -> Int {
  pairs.sum(pair => pair_credits(pair, entries))
}

pub spec fn is_in_earning_pair(index: Int, pairs: [Edge], entries: [Entry]) -> Bool {
  any pair in pairs { touches(pair, index) and pair_credits(pair, entries) > 0 }
}

// Whether it's in a pair in which either entry has the call and the exchange right.
pub spec fn is_in_right_pair(index: Int, pairs: [Edge], entries: [Entry]) -> Bool {
  any pair in pairs { touches(pair, index) and pair_right(pair, entries) > 0 }
}

// If an allowed pair would show an entry to be right, one of its two is in a pair that shows that
// of an entry.
pub spec fn misses_no_right_copy(pairs: [Edge], entries: [Entry], tolerance: Tolerance) -> Bool {
  every a, mine in entries {
    every b, theirs in entries {
      if are_pairable(a, b, entries, tolerance) and copied_both(mine, theirs) {
        is_in_right_pair(a, pairs, entries) or is_in_right_pair(b, pairs, entries)
      }
    }
  }
}
