// The entries that gave way and wait for a second chance. One is ruled out once a twin of it is
// confirmed.
import ./entry { Entry }
import ./evidence { Tolerance, earns_credit }
import ./matching { Edge }
import ./twins { are_twins, confirms_twin, has_confirmed_twin, twin_key }

// `in_order` has the waiting entries' indexes, with twins together. `is_ruled_out` has a place for
// every entry of the contest.
pub type Waiting { in_order: List<Size>, is_ruled_out: List<Bool> }

// Whether it holds the offers' entries, and has ruled out just those whose twins the pairs confirm.
pub spec fn Waiting.follows(
  self,
  offers: [Edge],
  pairs: [Edge],
  entries: [Entry],
  tolerance: Tolerance,
) -> Bool {
  @is_in_order(entries) and every offer in offers {
    @in_order.has(offer.a)
      and @is_ruled_out.get(offer.a) == has_confirmed_twin(offer.a, pairs, entries, tolerance)
  }
}

pub spec fn Waiting.is_in_order(self, entries: [Entry]) -> Bool {
  @is_ruled_out.size == entries.size
    and (every index in @in_order { index < entries.size })
    and every at, index in @in_order {
      every before in 0..at {
        twin_key(entries[@in_order[before]], 0) <= twin_key(entries[index], 0)
      }
    }
}

// Holds the first entry of each offer, and rules out those whose twins the pairs confirm.
pub fn Waiting.new(
  offers: [Edge],
  pairs: [Edge],
  entries: [Entry],
  tolerance: Tolerance,
) -> Waiting {
  proved require every offer in offers { offer.a < entries.size }
  claim result.follows(offers, pairs, entries, tolerance)

  indexes = Set.of(offers.map(offer => offer.a)).keys()
  var waiting = Waiting {
    in_order: indexes.sorted_by(index => twin_key(entries[index], 0)),
    is_ruled_out: List.filled(entries.size, false),
  }

  for at, pair in pairs {
    invariant waiting.follows(offers, pairs[..at], entries, tolerance)

    waiting.rule_out_twins(pair, entries, tolerance)
  }

  waiting
}

pub fn Waiting.has_ruled_out(self, index: Size) -> Bool { @is_ruled_out[index] }

// Rules out the twins of whichever entries the pair confirms.
pub fn Waiting.rule_out_twins(edit self, pair: Edge, entries: [Entry], tolerance: Tolerance) {
  proved require @is_in_order(entries)
  claim @in_order == old @in_order and @is_ruled_out.size == entries.size
  claim every index in @in_order {
    @is_ruled_out[index]
      == ((old @is_ruled_out)[index] or confirms_twin(pair, index, entries, tolerance))
  }

  if earns_credit(entries[pair.a], entries[pair.b]) { @rule_out(pair.a, entries, tolerance) }
  if earns_credit(entries[pair.b], entries[pair.a]) { @rule_out(pair.b, entries, tolerance) }
}

fn Waiting.rule_out(edit self, confirmed: Size, entries: [Entry], tolerance: Tolerance) {
  proved require @is_in_order(entries)
  claim @in_order == old @in_order and @is_ruled_out.size == entries.size
  claim confirmed < entries.size and every index in @in_order {
    @is_ruled_out[index]
      == ((old @is_ruled_out)[index]
        or (index != confirmed and are_twins(entries[index], entries[confirmed], tolerance)))
  }

  earliest = twin_key(entries[confirmed], -2 * tolerance)
  latest = twin_key(entries[confirmed], 2 * tolerance)
  start = @in_order.partition_point(index => twin_key(entries[index], 0) < earliest)
  end = @in_order.partition_point(index => twin_key(entries[index], 0) <= latest)

  for at in start..end {
    invariant every index, is_out in @is_ruled_out {
      is_out
        == ((old @is_ruled_out)[index]
          or (index != confirmed and any done in start..at { @in_order[done] == index }))
    }

    twin = @in_order[at]
    if twin != confirmed { @is_ruled_out[twin] = true }
  }
}
