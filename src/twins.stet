// Keeps a contact that's logged twice from earning a second credit through a miscopied call.
//
// Once the real contact has confirmed one of the two entries, the other is left over, and it may
// fit the other station's contact with a similar call. So only the better of them is tried there.
import ./entry { Entry }
import ./evidence { Tolerance, copied_call, copied_exchange, could_be_one_contact, earns_credit }
import ./matching { Edge, has_edge }

// Two entries of one log, either of which one entry of the other log could confirm.
pub spec fn are_twins(a: Entry, b: Entry, tolerance: Tolerance) -> Bool {
  a.station == b.station
    and a.band == b.band
    and a.call == b.call
    and a.received == b.received
    and -2 * tolerance <= a.minute - b.minute <= 2 * tolerance
}

pub spec fn could_earn_credit(a: Int, b: Int, entries: [Entry], tolerance: Tolerance) -> Bool {
  mine = entries.get(a) else return false
  theirs = entries.get(b) else return false
  could_be_one_contact(mine, theirs, tolerance)
    and mine.call == theirs.station
    and mine.received == theirs.sent
}

// How much of my entry theirs has right. My call counts for more than my exchange.
spec fn evidence_for(mine: Entry, theirs: Entry) -> Int {
  if theirs.call == mine.station { 2 } else { Int(theirs.received == mine.sent) }
}

// README.md's rule for when entry a isn't paired with b, which would confirm it.
pub spec fn gives_way(a: Int, b: Int, entries: [Entry], tolerance: Tolerance) -> Bool {
  could_earn_credit(a, b, entries, tolerance) and any c, twin in entries {
    any d, other in entries {
      (mine, theirs) = (entries[a], entries[b])
      c != a
        and are_twins(mine, twin, tolerance)
        and could_earn_credit(c, d, entries, tolerance)
        and theirs.call != mine.station
        and (theirs.received != mine.sent or theirs.received == twin.sent)
        and (evidence_for(twin, other) > evidence_for(mine, theirs)
          or (evidence_for(twin, other) == evidence_for(mine, theirs) and c < a))
    }
  }
}

pub spec fn risks_second_credit(a: Int, b: Int, entries: [Entry], tolerance: Tolerance) -> Bool {
  gives_way(a, b, entries, tolerance) or gives_way(b, a, entries, tolerance)
}

// The edges join every two entries that could be one contact, and no others.
pub spec fn are_all_fits(edges: [Edge], entries: [Entry], tolerance: Tolerance) -> Bool {
  (every edge in edges {
    edge.a < entries.size
      and edge.b < entries.size
      and could_be_one_contact(entries[edge.a], entries[edge.b], tolerance)
  })
    and every a, entry in entries {
      every b, other in entries {
        if could_be_one_contact(entry, other, tolerance) { has_edge(edges, a, b) }
      }
    }
}

// The indexes of an entry, and of one that would confirm it.
type Credit { mine: Size, theirs: Size }

pub fn without_second_credits(edges: [Edge], entries: [Entry], tolerance: Tolerance) -> List<Edge> {
  proved require are_all_fits(edges, entries, tolerance)
  claim every edge in result {
    edges.has(edge) and not risks_second_credit(edge.a, edge.b, entries, tolerance)
  }

  claim every edge in edges {
    result.has(edge) or risks_second_credit(edge.a, edge.b, entries, tolerance)
  }

  credits = possible_credits(edges, entries, tolerance)
  edges.filter(edge => {
    not has_better_twin(Credit { mine: edge.a, theirs: edge.b }, credits, entries, tolerance)
      and not has_better_twin(Credit { mine: edge.b, theirs: edge.a }, credits, entries, tolerance)
  })
}

spec fn are_all_credits(credits: [Credit], entries: [Entry], tolerance: Tolerance) -> Bool {
  (every credit in credits {
    could_earn_credit(credit.mine, credit.theirs, entries, tolerance)
  })
    and every a in 0..entries.size {
      every b in 0..entries.size {
        if could_earn_credit(a, b, entries, tolerance) {
          any credit in credits { credit.mine == a and credit.theirs == b }
        }
      }
    }
}

spec fn are_twins_together(credits: [Credit], entries: [Entry]) -> Bool {
  every at, credit in credits {
    every before in 0..at {
      twin_key(entries[credits[before].mine], 0) <= twin_key(entries[credit.mine], 0)
    }
  }
}

fn possible_credits(edges: [Edge], entries: [Entry], tolerance: Tolerance) -> List<Credit> {
  proved require are_all_fits(edges, entries, tolerance)
  claim are_all_credits(result, entries, tolerance)
  claim are_twins_together(result, entries)

  var credits = List<Credit>()
  for Edge { a, b, .. } in edges {
    if earns_credit(entries[a], entries[b]) { credits.push(Credit { mine: a, theirs: b }) }
    if earns_credit(entries[b], entries[a]) { credits.push(Credit { mine: b, theirs: a }) }
  }

  credits.sort_by(credit => twin_key(entries[credit.mine], 0))
  credits
}

fn has_better_twin(
  credit: Credit,
  credits: [Credit],
  entries: [Entry],
  tolerance: Tolerance,
) -> Bool {
  proved require are_all_credits(credits, entries, tolerance), are_twins_together(credits, entries)
  proved require credit.mine < entries.size, credit.theirs < entries.size
  proved require could_be_one_contact(entries[credit.mine], entries[credit.theirs], tolerance)
  claim result == gives_way(credit.mine, credit.theirs, entries, tolerance)

  mine = entries[credit.mine]
  theirs = entries[credit.theirs]
  if copied_call(theirs, mine) or not earns_credit(mine, theirs) { return false }

  earliest = twin_key(mine, -2 * tolerance)
  latest = twin_key(mine, 2 * tolerance)
  start = credits.partition_point(rival => twin_key(entries[rival.mine], 0) < earliest)
  end = credits.partition_point(rival => twin_key(entries[rival.mine], 0) <= latest)
  credits[start..end].any(rival => {
    is_told_apart =
      copied_exchange(theirs, mine) and not copied_exchange(theirs, entries[rival.mine])
    rival.mine != credit.mine and not is_told_apart and rank(rival, entries) < rank(credit, entries)
  })
}

// The best comes first.
fn rank(credit: Credit, entries: [Entry]) -> (Int, Size) {
  mine = entries[credit.mine]
  theirs = entries[credit.theirs]
  place = if copied_call(theirs, mine) { 0 } else if copied_exchange(theirs, mine) { 1 } else { 2 }
  (place, credit.mine)
}

// In this order an entry's twins are next to it. The offset is added to its time.
fn twin_key(entry: Entry, offset: Int) -> (Str, Str, Str, Str, Int) {
  (entry.station, entry.band, entry.call, entry.received, entry.minute + offset)
}
