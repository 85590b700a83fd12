// Keeps a contact that's logged twice from earning a second credit through a miscopied call.
//
// Once the real contact has confirmed one of the two entries, the other is left over, and it may
// fit the other station's contact with a similar call. So only the better of them is tried there
// at first. The other waits, in case no twin of it is confirmed.
import ./entry { Entry, Mode }
import ./evidence {
  Tolerance, copied_both, copied_call, copied_exchange, could_be_one_contact, counts, earns_credit,
}
import ./matching { Edge, has_edge }

// Two entries of one log, either of which one entry of the other log could confirm.
pub spec fn are_twins(a: Entry, b: Entry, tolerance: Tolerance) -> Bool {
  a.station == b.station
    and a.band == b.band
    and a.mode == b.mode
    and a.call == b.call
    and a.received == b.received
    and -2 * tolerance <= a.minute - b.minute <= 2 * tolerance
}

spec fn is_right_about(a: Int, b: Int, entries: [Entry], tolerance: Tolerance) -> Bool {
  mine = entries.get(a) else return false
  theirs = entries.get(b) else return false
  could_be_one_contact(mine, theirs, tolerance)
    and mine.call == theirs.station
    and mine.received == theirs.sent
}

pub spec fn could_earn_credit(a: Int, b: Int, entries: [Entry], tolerance: Tolerance) -> Bool {
  is_right_about(a, b, entries, tolerance) and counts(entries[a])
}

// How much of my entry theirs has right. My call counts for more than my exchange.
spec fn evidence_for(mine: Entry, theirs: Entry) -> Int {
  if theirs.call == mine.station { 2 } else { Int(theirs.received == mine.sent) }
}

// README.md's rule for when entry a's pair with b, which it copied correctly, is set aside. Entry a
// may be an X-QSO or outside the period, but its twin has to count.
pub spec fn gives_way(a: Int, b: Int, entries: [Entry], tolerance: Tolerance) -> Bool {
  is_right_about(a, b, entries, tolerance) and any c, twin in entries {
    any d, other in entries {
      (mine, theirs) = (entries[a], entries[b])
      c != a
        and are_twins(mine, twin, tolerance)
        and could_earn_credit(c, d, entries, tolerance)
        and theirs.call != mine.station
        and (theirs.received != mine.sent or theirs.received == twin.sent)
        and (evidence_for(twin, other) > evidence_for(mine, theirs)
          or (evidence_for(twin, other) == evidence_for(mine, theirs) and c < a))
    }
  }
}

pub spec fn risks_second_credit(a: Int, b: Int, entries: [Entry], tolerance: Tolerance) -> Bool {
  gives_way(a, b, entries, tolerance) or gives_way(b, a, entries, tolerance)
}

// The edges join every two entries that could be one contact, and no others.
pub spec fn are_all_candidates(edges: [Edge], entries: [Entry], tolerance: Tolerance) -> Bool {
  (every edge in edges {
    edge.a < entries.size
      and edge.b < entries.size
      and could_be_one_contact(entries[edge.a], entries[edge.b], tolerance)
  })
    and every a, entry in entries {
      every b, other in entries {
        if could_be_one_contact(entry, other, tolerance) { has_edge(edges, a, b) }
      }
    }
}

// Each edge leads from an entry that gives way to one that would confirm it, and none is missing.
pub spec fn are_all_set_aside(edges: [Edge], entries: [Entry], tolerance: Tolerance) -> Bool {
  (every edge in edges { gives_way(edge.a, edge.b, entries, tolerance) })
    and every a in 0..entries.size {
      every b in 0..entries.size {
        if gives_way(a, b, entries, tolerance) {
          any edge in edges { edge.a == a and edge.b == b }
        }
      }
    }
}

// A candidate pair as one of its entries sees it: the index of that entry, and of the other.
type Side { mine: Size, theirs: Size }

// Returns the edges that can't earn a second credit, and those that are set aside since they might.
pub fn set_aside_second_credits(
  edges: [Edge],
  entries: [Entry],
  tolerance: Tolerance,
) -> (List<Edge>, List<Edge>) {
  proved require are_all_candidates(edges, entries, tolerance)
  claim every edge in result.0 {
    edges.has(edge) and not risks_second_credit(edge.a, edge.b, entries, tolerance)
  }

  claim every edge in edges {
    result.0.has(edge) or risks_second_credit(edge.a, edge.b, entries, tolerance)
  }

  claim are_all_set_aside(result.1, entries, tolerance)

  sides = best_earning_sides(edges, entries, tolerance)
  var allowed = List<Edge>(), set_aside = List<Edge>()
  for at, edge in edges {
    invariant every done in edges[..at] {
      every (a, b) in [(done.a, done.b), (done.b, done.a)] {
        if gives_way(a, b, entries, tolerance) {
          any aside in set_aside { aside.a == a and aside.b == b }
        }
      }
    }

    if has_better_twin(Side { mine: edge.a, theirs: edge.b }, sides, entries, tolerance) {
      set_aside.push(edge)
    } else if has_better_twin(Side { mine: edge.b, theirs: edge.a }, sides, entries, tolerance) {
      set_aside.push(Edge { ..edge, a: edge.b, b: edge.a })
    } else {
      allowed.push(edge)
    }
  }

  (allowed, set_aside)
}

// For each entry that could earn credit, there's a side with the best evidence that it has.
spec fn are_best_earning_sides(sides: [Side], entries: [Entry], tolerance: Tolerance) -> Bool {
  (every side in sides {
    could_earn_credit(side.mine, side.theirs, entries, tolerance)
  })
    and every a in 0..entries.size {
      every b in 0..entries.size {
        if could_earn_credit(a, b, entries, tolerance) {
          any side in sides { side.mine == a and is_as_good(side.theirs, b, a, entries) }
        }
      }
    }
}

// Whether entry b is at least as good evidence for entry a as the other is.
spec fn is_as_good(b: Int, other: Int, a: Int, entries: [Entry]) -> Bool {
  (some(mine), some(theirs), some(rival)) =
    (entries.get(a), entries.get(b), entries.get(other)) else return false
  evidence_for(mine, theirs) >= evidence_for(mine, rival)
}

spec fn are_twins_together(sides: [Side], entries: [Entry]) -> Bool {
  every at, side in sides {
    every before in 0..at {
      twin_key(entries[sides[before].mine], 0) <= twin_key(entries[side.mine], 0)
    }
  }
}

// Of the sides that would earn an entry credit, only its best can outrank a twin's. Keeping them
// all would have each one compared with every other, and one entry may fit any number of copies of
// a line.
fn best_earning_sides(edges: [Edge], entries: [Entry], tolerance: Tolerance) -> List<Side> {
  proved require are_all_candidates(edges, entries, tolerance)
  claim are_best_earning_sides(result, entries, tolerance)
  claim are_twins_together(result, entries)

  var best: List<Side?> = List.filled_by(entries.size, _ => none)
  for at, edge in edges {
    invariant best.size == entries.size and every a, found in best {
      if found is some(side) {
        side.mine == a and could_earn_credit(a, side.theirs, entries, tolerance)
      }
    }

    invariant every done in edges[..at] {
      every (a, b) in [(done.a, done.b), (done.b, done.a)] {
        if could_earn_credit(a, b, entries, tolerance) {
          best[a] is some(side) and is_as_good(side.theirs, b, a, entries)
        }
      }
    }

    keep_if_better(edit best[edge.a], Side { mine: edge.a, theirs: edge.b }, entries)
    keep_if_better(edit best[edge.b], Side { mine: edge.b, theirs: edge.a }, entries)
  }

  var sides = best.filter_map(side => side)
  sides.sort_by(side => twin_key(entries[side.mine], 0))
  sides
}

fn keep_if_better(edit best: Side?, side: Side, entries: [Entry]) {
  if not earns_credit(entries[side.mine], entries[side.theirs]) { return }
  if best is some(earlier) and rank(earlier, entries) <= rank(side, entries) { return }
  best = side
}

fn has_better_twin(side: Side, sides: [Side], entries: [Entry], tolerance: Tolerance) -> Bool {
  proved require are_best_earning_sides(sides, entries, tolerance),
    are_twins_together(sides, entries)
  proved require side.mine < entries.size, side.theirs < entries.size
  proved require could_be_one_contact(entries[side.mine], entries[side.theirs], tolerance)
  claim result == gives_way(side.mine, side.theirs, entries, tolerance)

  mine = entries[side.mine]
  theirs = entries[side.theirs]
  if copied_call(theirs, mine) or not copied_both(mine, theirs) { return false }

  earliest = twin_key(mine, -2 * tolerance)
  latest = twin_key(mine, 2 * tolerance)
  start = sides.partition_point(rival => twin_key(entries[rival.mine], 0) < earliest)
  end = sides.partition_point(rival => twin_key(entries[rival.mine], 0) <= latest)
  sides[start..end].any(rival => {
    is_told_apart =
      copied_exchange(theirs, mine) and not copied_exchange(theirs, entries[rival.mine])
    rival.mine != side.mine and not is_told_apart and rank(rival, entries) < rank(side, entries)
  })
}

// The best comes first.
fn rank(side: Side, entries: [Entry]) -> (Int, Size) {
  mine = entries[side.mine]
  theirs = entries[side.theirs]
  place = if copied_call(theirs, mine) { 0 } else if copied_exchange(theirs, mine) { 1 } else { 2 }
  (place, side.mine)
}

// Whether a pair confirms a twin of entry a.
pub spec fn confirms_twin(pair: Edge, a: Int, entries: [Entry], tolerance: Tolerance) -> Bool {
  mine = entries.get(a) else return false
  first = entries.get(pair.a) else return false
  second = entries.get(pair.b) else return false
  (pair.a != a and are_twins(mine, first, tolerance) and earns_credit(first, second))
    or (pair.b != a and are_twins(mine, second, tolerance) and earns_credit(second, first))
}

pub spec fn has_confirmed_twin(
  a: Int,
  pairs: [Edge],
  entries: [Entry],
  tolerance: Tolerance,
) -> Bool {
  any pair in pairs { confirms_twin(pair, a, entries, tolerance) }
}

// In this order an entry's twins are next to it. The offset is added to its time.
pub fn twin_key(entry: Entry, offset: Int) -> (Str, Str, Str, Str, Mode, Int) {
  (entry.station, entry.band, entry.call, entry.received, entry.mode, entry.minute + offset)
}
