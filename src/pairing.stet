// Pairs up the entries of a whole contest, so that as many as possible are copied right.
part proofs/pairing, proofs/right_copy

import ./entry { Entry }
import ./evidence {
  Tolerance, copied_both, copied_call, copied_exchange, could_be_one_contact, earns_credit,
  may_pair, minutes_apart,
}
import ./matching {
  Edge, checked_heaviest, fewer_edges_than_nodes, has_edge, is_heaviest, is_matching, joins,
  total_weight, touches,
}
import ./pairing_terms {
  are_pairable, has_every_allowed, is_allowed, is_in_right_pair, is_pairing, misses_no_right_copy,
  pair_credits, pair_right, total_right,
}
import ./search_order { propose_heaviest }
import ./second_chance {
  builds_on, is_safe_pairing, misses_no_chance, misses_no_pair, misses_no_uncounted_chance,
  with_second_chances,
}
import ./twins { are_all_candidates, set_aside_second_credits }

// README.md's score for breaking ties, in 1,440ths of a point.
pub spec fn pair_score(pair: Edge, entries: [Entry]) -> Int {
  claim 0 <= result <= 16 * 1440

  a = entries.get(pair.a) else return 0
  b = entries.get(pair.b) else return 0
  points = if a.call != b.station or b.call != a.station {
    if a.received == b.sent and b.received == a.sent { 4 } else { 1 }
  } else {
    match Int(a.received == b.sent) + Int(b.received == a.sent) {
      2 => 15
      1 => 7
      else => 2
    }
  }

  points * 1440 + pair_credits(pair, entries) * 720 - min((a.minute - b.minute).abs(), 1439)
}

pub spec fn total_score(pairs: [Edge], entries: [Entry]) -> Int {
  pairs.sum(pair => pair_score(pair, entries))
}

pub spec fn is_no_better(rival: [Edge], pairs: [Edge], entries: [Entry]) -> Bool {
  total_right(rival, entries) < total_right(pairs, entries)
    or (total_right(rival, entries) == total_right(pairs, entries)
      and total_score(rival, entries) <= total_score(pairs, entries))
}

pub spec fn is_best_pairing(pairs: [Edge], entries: [Entry], tolerance: Tolerance) -> Bool {
  is_pairing(pairs, entries, tolerance) and every rival: List<Edge> {
    if is_pairing(rival, entries, tolerance) { is_no_better(rival, pairs, entries) }
  }
}

pub spec fn builds_on_best(pairs: [Edge], entries: [Entry], tolerance: Tolerance) -> Bool {
  any best: List<Edge> {
    is_best_pairing(best, entries, tolerance) and builds_on(best, pairs, entries)
  }
}

// Each pair holds two indexes into `entries`.
pub fn pair_up(entries: [Entry], tolerance: Tolerance) -> List<Edge> {
  proved require entries.is_sorted()
  claim is_safe_pairing(result, entries, tolerance)
  claim builds_on_best(result, entries, tolerance)
  claim misses_no_right_copy(result, entries, tolerance)
  claim misses_no_chance(result, entries, tolerance)
  claim misses_no_pair(result, entries, tolerance)
  claim misses_no_uncounted_chance(result, entries, tolerance)

  (allowed, set_aside) =
    set_aside_second_credits(candidate_pairs(entries, tolerance), entries, tolerance)
  best = best_pairing(allowed, entries, tolerance)
  proof best_misses_no_right_copy(best, entries, tolerance)
  with_second_chances(best, allowed, set_aside, entries, tolerance)
}

fn best_pairing(edges: [Edge], entries: [Entry], tolerance: Tolerance) -> List<Edge> {
  proved require every edge in edges {
    is_allowed(edge, entries, tolerance) and is_weighed(edge, entries)
  }

  proved require has_every_allowed(edges, entries, tolerance)
  claim is_best_pairing(result, entries, tolerance)

  var proposal = propose_heaviest(entries.size, edges)
  prefer_originals_to_x_qsos(edit proposal.mates, entries)
  pairs = checked_heaviest(proposal, edges)
  proof fewer_edges_than_nodes(pairs, entries.size)
  prove every rival: List<Edge> {
    if is_pairing(rival, entries, tolerance) { is_no_better(rival, pairs, entries) }
  } by {
    if is_pairing(rival, entries, tolerance) {
      fewer_edges_than_nodes(rival, entries.size)
      heaviest_is_best(entries, tolerance, edges, pairs, rival)
    }
  }

  pairs
}

// If its call was miscopied, an X-QSO weighs just as much as the line that it repeats, so the
// search may take either. This gives the X-QSO's partner to that original, if it has none.
//
// It has to come between the search and the check. A lower weight for the X-QSO would change
// README.md's scores. After the check, nothing would show that the new pairs are allowed and still
// the best, and the second chances rely on both.
fn prefer_originals_to_x_qsos(edit mates: List<Size?>, entries: [Entry]) {
  var original = 0
  for index, entry in entries {
    if not entry.is_copy {
      original = index  // A line's copies sort straight after it.
    } else if entry.is_unclaimed and mates[original] is none and mates[index] is some(mate) {
      mates[original] = mate
      mates[mate] = original
      mates[index] = none
    }
  }
}

// Every two entries that could be one contact, once each.
fn candidate_pairs(entries: [Entry], tolerance: Tolerance) -> List<Edge> {
  proved require entries.is_sorted()
  claim are_all_candidates(result, entries, tolerance)
  claim every edge in result { is_weighed(edge, entries) }

  // One entry that's copied right outweighs all the tie-breaking in the contest.
  per_right = entries.size * max_tie_score + 1

  var edges = List<Edge>()
  for a, entry in entries {
    // These can't be paired with the station that they name, so their windows would be wasted work.
    if entry.is_copy or entry.call == entry.station { continue }

    (start, end) = window(entries, entry, tolerance)
    for b in start..end {
      invariant has_every_pair(edges, entries, a, tolerance)
      invariant every seen in start..b {
        if is_found_from(entries, a, seen, tolerance) { has_edge(edges, a, seen) }
      }

      other = entries[b]
      was_found_from_other = b < a and copied_call(other, entry)
      if was_found_from_other or not may_pair(entry, other, tolerance) { continue }
      edges.push(Edge {
        a,
        b,
        weight: right_count(entry, other) * per_right + tie_score(entry, other),
      })
    }
  }

  edges
}

// The range of the called station's entries that are on the same band, and within the tolerance.
fn window(entries: [Entry], entry: Entry, tolerance: Tolerance) -> (Size, Size) {
  proved require entries.is_sorted()
  claim every index, other in entries {
    if other.station == entry.call
        and other.band == entry.band
        and -tolerance <= other.minute - entry.minute <= tolerance {
      result.0 <= index < result.1
    }
  }

  earliest = (entry.call[..], entry.band[..], entry.minute - tolerance)
  latest = (entry.call[..], entry.band[..], entry.minute + tolerance)
  (
    entries.partition_point(other => search_key(other) < earliest),
    entries.partition_point(other => search_key(other) <= latest),
  )
}

fn search_key(entry: Entry) -> (Str, Str, Int) { (entry.station, entry.band, entry.minute) }

fn right_count(a: Entry, b: Entry) -> Int { Int(copied_both(a, b)) + Int(copied_both(b, a)) }

fn credits(a: Entry, b: Entry) -> Int { Int(earns_credit(a, b)) + Int(earns_credit(b, a)) }

// How well two entries agree. Splitting a pair frees both its entries, so each row that has an
// entry right outweighs any two lower ones that would have as many.
table agreement(are_calls_right: Bool, right_exchanges: Int) -> Int {
  true  | 2 => 15
  true  | 1 => 7
  false | 2 => 4
  true  | _ => 2
  false | _ => 1
}

// For tie-breaking, every gap of a day or more is as bad as another.
const day = 24 * 60
const half_point = day / 2
const max_tie_score = 15 * day + 2 * half_point

type TieScore = Int where 0 <= it <= max_tie_score

// Breaks ties between pairings that have as many entries right, by fewer mistakes, then more credit
// and then closer times.
fn tie_score(a: Entry, b: Entry) -> TieScore {
  are_calls_right = copied_call(a, b) and copied_call(b, a)
  right_exchanges = Int(copied_exchange(a, b)) + Int(copied_exchange(b, a))
  points = agreement(are_calls_right, right_exchanges) * day + credits(a, b) * half_point
  points - min(minutes_apart(a, b), day - 1)
}
