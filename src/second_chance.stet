// An entry gives way to a twin before it's known whether the twin will be confirmed. So once the
// best pairing is found, an entry that has no confirmed twin gets a second chance.
//
// This takes one pass. Pairing what's left over again and again would take a round for each link in
// a chain of twins.
part proofs/second_chance

import ./entry { Entry }
import ./evidence { Tolerance, copied_both, counts }
import ./matching { Edge, has_node, is_matching }
import ./pairing_terms {
  are_pairable, has_every_allowed, is_allowed, is_in_earning_pair, is_in_right_pair, is_pairing,
  misses_no_right_copy, pair_credits, pair_right, total_credits, total_right,
}
import ./twins { are_all_set_aside, gives_way, has_confirmed_twin }
import ./waiting { Waiting }

// No entry is in two pairs, and one that gave way is paired only if no twin of it is confirmed.
pub spec fn is_safe_pairing(pairs: [Edge], entries: [Entry], tolerance: Tolerance) -> Bool {
  is_matching(pairs) and every pair in pairs {
    is_allowed(pair, entries, tolerance)
      or (gives_way(pair.a, pair.b, entries, tolerance)
        and not has_confirmed_twin(pair.a, pairs, entries, tolerance))
  }
}

// Each of the first pairs is kept, unless neither of its entries is right, and one that earns
// credit replaces it.
pub spec fn builds_on(first: [Edge], pairs: [Edge], entries: [Entry]) -> Bool {
  total_right(pairs, entries) >= total_right(first, entries)
    and total_credits(pairs, entries) >= total_credits(first, entries)
    and every pair in first {
      pairs.has(pair)
        or (pair_right(pair, entries) == 0
          and (is_in_earning_pair(pair.a, pairs, entries)
            or is_in_earning_pair(pair.b, pairs, entries)))
    }
}

// An entry that counts and gave way has a confirmed twin, unless it or the one that would confirm
// it is taken.
pub spec fn misses_no_chance(pairs: [Edge], entries: [Entry], tolerance: Tolerance) -> Bool {
  every a in 0..entries.size {
    every b in 0..entries.size {
      if gives_way(a, b, entries, tolerance) and counts(entries[a]) {
        is_in_right_pair(a, pairs, entries)
          or is_in_right_pair(b, pairs, entries)
          or has_confirmed_twin(a, pairs, entries, tolerance)
      }
    }
  }
}

pub spec fn misses_no_pair(pairs: [Edge], entries: [Entry], tolerance: Tolerance) -> Bool {
  every a in 0..entries.size {
    every b in 0..entries.size {
      if are_pairable(a, b, entries, tolerance) { has_node(pairs, a) or has_node(pairs, b) }
    }
  }
}

// An entry that doesn't count gave way, and no twin of it is confirmed.
spec fn is_uncounted_chance(
  a: Int,
  b: Int,
  pairs: [Edge],
  entries: [Entry],
  tolerance: Tolerance,
) -> Bool {
  gives_way(a, b, entries, tolerance)
    and not counts(entries[a])
    and not has_confirmed_twin(a, pairs, entries, tolerance)
}

pub spec fn misses_no_uncounted_chance(
  pairs: [Edge],
  entries: [Entry],
  tolerance: Tolerance,
) -> Bool {
  every a in 0..entries.size {
    every b in 0..entries.size {
      if is_uncounted_chance(a, b, pairs, entries, tolerance) {
        has_node(pairs, a) or has_node(pairs, b)
      }
    }
  }
}

// The edges are the second chances of entries that don't count, and include all whose entries are
// both unpaired.
spec fn are_uncounted_chances(
  edges: [Edge],
  pairs: [Edge],
  entries: [Entry],
  tolerance: Tolerance,
) -> Bool {
  (every edge in edges {
    edge.a != edge.b and is_uncounted_chance(edge.a, edge.b, pairs, entries, tolerance)
  })
    and every a in 0..entries.size {
      every b in 0..entries.size {
        if is_uncounted_chance(a, b, pairs, entries, tolerance) {
          has_node(pairs, a)
            or has_node(pairs, b)
            or any edge in edges { edge.a == a and edge.b == b }
        }
      }
    }
}

// The offers are pairs that were set aside, and include all whose entries are both unpaired.
spec fn are_open_offers(
  offers: [Edge],
  pairs: [Edge],
  entries: [Entry],
  tolerance: Tolerance,
) -> Bool {
  (every offer in offers { gives_way(offer.a, offer.b, entries, tolerance) })
    and every a in 0..entries.size {
      every b in 0..entries.size {
        if gives_way(a, b, entries, tolerance) {
          has_node(pairs, a)
            or has_node(pairs, b)
            or any offer in offers { offer.a == a and offer.b == b }
        }
      }
    }
}

pub fn with_second_chances(
  best: [Edge],
  allowed: [Edge],
  set_aside: [Edge],
  entries: [Entry],
  tolerance: Tolerance,
) -> List<Edge> {
  proved require is_pairing(best, entries, tolerance),
    misses_no_right_copy(best, entries, tolerance)
  proved require every edge in allowed { is_allowed(edge, entries, tolerance) }
  proved require has_every_allowed(allowed, entries, tolerance)
  proved require are_all_set_aside(set_aside, entries, tolerance)
  claim is_safe_pairing(result, entries, tolerance)
  claim builds_on(best, result, entries)
  claim misses_no_right_copy(result, entries, tolerance)
  claim misses_no_chance(result, entries, tolerance)
  claim misses_no_pair(result, entries, tolerance)
  claim misses_no_uncounted_chance(result, entries, tolerance)

  // A pair in which neither entry is right doesn't stand in the way of one that would earn credit.
  var pairs = Pairs(right_pairs(best, entries), entries.size)
  spec kept = pairs.list
  offers = pairs.best_free(set_aside)
  var waiting = Waiting(offers, pairs.list, entries, tolerance)
  take_counted_offers(edit pairs, edit waiting, offers, entries, tolerance)
  spec after_counted = pairs.list
  proof adding_pairs_loses_nothing(kept, after_counted, entries)
  pairs.add_if_free(best)
  prove every pair in best { pairs.list.has(pair) or not is_apart(pair, after_counted) }

  // The second chance of an entry that doesn't count earns nothing, so it replaces no pair.
  uncounted = uncounted_offers(offers, waiting, entries)
  prove are_uncounted_chances(uncounted, after_counted, entries, tolerance)
  pairs.add_if_free(uncounted)

  // An entry that has just lost its partner may fit another.
  pairs.add_if_free(pairs.best_free(allowed))
  proof allowed_are_used(allowed, pairs.list, entries, tolerance)
  proof uncounted_chances_are_used(uncounted, after_counted, pairs.list, entries, tolerance)
  proof later_pairs_earn_nothing(after_counted, pairs.list, entries, tolerance)
  proof adding_pairs_loses_nothing(after_counted, pairs.list, entries)
  proof only_earning_pairs_replace(best, kept, after_counted, pairs.list, entries)

  pairs.list
}

fn right_pairs(pairs: [Edge], entries: [Entry]) -> List<Edge> {
  proved require is_matching(pairs)
  claim is_matching(result)
  claim every pair in result { pairs.has(pair) and pair_right(pair, entries) > 0 }

  claim every pair in pairs { result.has(pair) or pair_right(pair, entries) == 0 }

  claim total_right(result, entries) == total_right(pairs, entries)
  claim total_credits(result, entries) == total_credits(pairs, entries)

  pairs.filter(pair => {
    copied_both(entries[pair.a], entries[pair.b]) or copied_both(entries[pair.b], entries[pair.a])
  })
}

// Pairs each entry that counts as it's offered, if both are free and no twin of it is confirmed.
fn take_counted_offers(
  edit pairs: Pairs,
  edit waiting: Waiting,
  offers: [Edge],
  entries: [Entry],
  tolerance: Tolerance,
) {
  proved require is_pairing(pairs.list, entries, tolerance)
  proved require every pair in pairs.list { pair_right(pair, entries) > 0 }
  proved require are_open_offers(offers, pairs.list, entries, tolerance)
  proved require waiting.follows(offers, pairs.list, entries, tolerance)
  claim (old pairs.list).is_prefix_of(pairs.list)
  claim every pair in pairs.list { pair_right(pair, entries) > 0 }
  claim every pair in pairs.list {
    (old pairs.list).has(pair) or pair_credits(pair, entries) > 0
  }

  claim is_safe_pairing(pairs.list, entries, tolerance)
  claim misses_no_chance(pairs.list, entries, tolerance)
  claim are_open_offers(offers, pairs.list, entries, tolerance)
  claim waiting.follows(offers, pairs.list, entries, tolerance)

  for at, offer in offers {
    invariant waiting.follows(offers, pairs.list, entries, tolerance)
    invariant every done in offers[..at] {
      not counts(entries[done.a])
        or has_node(pairs.list, done.a)
        or has_node(pairs.list, done.b)
        or has_confirmed_twin(done.a, pairs.list, entries, tolerance)
    }

    if counts(entries[offer.a]) and pairs.is_free(offer) and not waiting.has_ruled_out(offer.a) {
      pairs.add(offer)
      waiting.rule_out_twins(offer, entries, tolerance)
    }
  }
}

// The offers that are left for entries that don't count.
fn uncounted_offers(offers: [Edge], waiting: Waiting, entries: [Entry]) -> List<Edge> {
  offers.filter(offer => not counts(entries[offer.a]) and not waiting.has_ruled_out(offer.a))
}

type Pairs { list: List<Edge>, is_paired: List<Bool> }
  claim is_matching(@list)
  claim every index, is_paired in @is_paired { is_paired == has_node(@list, index) }

fn Pairs.new(list: [Edge], entry_count: Size) -> Pairs {
  proved require is_matching(list)
  claim result.list == list

  var pairs = Pairs { list: [], is_paired: List.filled(entry_count, false) }
  for pair in list { pairs.add(pair) }
  pairs
}

spec fn is_apart(edge: Edge, pairs: [Edge]) -> Bool {
  not has_node(pairs, edge.a) and not has_node(pairs, edge.b)
}

fn Pairs.is_free(self, edge: Edge) -> Bool {
  claim result == is_apart(edge, @list)

  not @is_paired[edge.a] and not @is_paired[edge.b]
}

// The edges whose entries are both unpaired, with the heaviest first. Equals keep their order.
fn Pairs.best_free(self, edges: [Edge]) -> List<Edge> {
  claim every edge in result { edges.has(edge) }
  claim every edge in edges { result.has(edge) or not is_apart(edge, @list) }

  edges.filter(edge => @is_free(edge)).sorted_by(edge => -edge.weight)
}

fn Pairs.add(edit self, edge: Edge) {
  proved require edge.a != edge.b, is_apart(edge, @list)
  claim @list == old @list + [edge]

  @list.push(edge)
  @is_paired[edge.a] = true
  @is_paired[edge.b] = true
}

fn Pairs.add_if_free(edit self, edges: [Edge]) {
  proved require every edge in edges { edge.a != edge.b }
  claim (old @list).is_prefix_of(@list)
  claim every pair in @list {
    (old @list).has(pair) or (edges.has(pair) and is_apart(pair, old @list))
  }

  claim every edge in edges { not is_apart(edge, @list) }

  for edge in edges {
    if @is_free(edge) { @add(edge) }
  }
}
