// Cross-checks all of a contest's logs, and reaches a verdict on each entry.
part proofs/contest, proofs/credit

import ./calls { are_similar }
import ./entry { Entry }
import ./evidence { Tolerance, could_be_one_contact, earns_credit, points_to }
import ./logbook { Logbook, are_from_different_stations }
import ./marks { are_marks_right, is_doubled, says_the_same, sends_serial }
import ./matching { Edge, fewer_edges_than_nodes, is_matching, touches }
import ./pairing {
  is_allowed, is_best_pairing, is_pairing, pair_credits, pair_up, pair_score, total_score,
  is_no_better, total_credits,
}
import ./repeats { find_repeats, repeats, repeats_nothing }

// A number is the index of the other entry that the verdict rests on.
pub type Verdict = confirmed(Size) | miscopied(Size) | duplicated(Size) | absent | uncheckable

// The entries are sorted, and each has its verdict at the same index.
pub data Outcome { entries: List<Entry>, verdicts: List<Verdict> }

// The indexes of one station's entries, in the order of its log's lines.
pub fn Outcome.indexes_of(self, station: Str) -> List<Size> {
  start = @entries.partition_point(entry => entry.station < station)
  end = @entries.partition_point(entry => entry.station <= station)
  var indexes: List<Size> = List.filled_by(end - start, offset => start + offset)
  indexes.sort_by_int(index => @entries[index].line)
  indexes
}

spec fn partner_in(verdict: Verdict) -> Size? {
  if verdict is :confirmed(partner) | :miscopied(partner) { partner } else { none }
}

// Partners name each other, so no entry is the partner of two.
spec fn are_partners_mutual(verdicts: [Verdict]) -> Bool {
  every index, verdict in verdicts {
    if partner_in(verdict) is some(partner) {
      partner < verdicts.size and partner_in(verdicts[partner]) == index
    }
  }
}

// What an entrant can count on. It calls none of the code that it judges.
spec fn is_fair(entry: Entry, verdict: Verdict, entries: [Entry], tolerance: Tolerance) -> Bool {
  partner = partner_in(verdict) else return true
  other = entries.get(partner) else return false
  is_copied_right = entry.call == other.station and entry.received == other.sent
  other.station != entry.station
    and other.band == entry.band
    and -tolerance <= entry.minute - other.minute <= tolerance
    and points_to(entry, other)
    and points_to(other, entry)
    and if verdict is :confirmed(_) {
      is_copied_right and not entry.is_copy
    } else {
      not is_copied_right
    }
}

spec fn are_all_fair(entries: [Entry], verdicts: [Verdict], tolerance: Tolerance) -> Bool {
  verdicts.size == entries.size
    and every index, verdict in verdicts { is_fair(entries[index], verdict, entries, tolerance) }
}

spec fn paired_flags(verdicts: [Verdict]) -> [Bool] {
  verdicts.map(verdict => verdict is :confirmed(_) | :miscopied(_))
}

// An unpaired entry is duplicated just when it repeats another, and it names one that it repeats.
spec fn are_duplicates_right(entries: [Entry], verdicts: [Verdict], tolerance: Tolerance) -> Bool {
  is_paired = paired_flags(verdicts)
  every index, verdict in verdicts {
    match verdict {
      :duplicated(original) => repeats(index, original, entries, is_paired, tolerance)
      :absent | :uncheckable => repeats_nothing(index, entries, is_paired, tolerance)
      :confirmed(_) | :miscopied(_) => true
    }
  }
}

spec fn fits_sender(verdict: Verdict, did_send_log: Bool) -> Bool {
  if did_send_log { verdict is not :uncheckable } else { verdict is not :absent }
}

spec fn confirmed_count(verdicts: [Verdict]) -> Int {
  verdicts.count(verdict => verdict is :confirmed(_))
}

spec fn confirms_most(entries: [Entry], verdicts: [Verdict], tolerance: Tolerance) -> Bool {
  every rival: List<Edge> {
    if is_pairing(rival, entries, tolerance) {
      total_credits(rival, entries) <= confirmed_count(verdicts)
    }
  }
}

// The verdicts' partners are these pairs, and no others.
spec fn has_just_pairs(verdicts: [Verdict], pairs: [Edge]) -> Bool {
  (every pair in pairs {
    pair.a < verdicts.size
      and pair.b < verdicts.size
      and partner_in(verdicts[pair.a]) == pair.b
      and partner_in(verdicts[pair.b]) == pair.a
  })
    and every index, verdict in verdicts {
      partner_in(verdict) is none or any pair in pairs { touches(pair, index) }
    }
}

spec fn wins_ties(entries: [Entry], verdicts: [Verdict], tolerance: Tolerance) -> Bool {
  any pairs: List<Edge> {
    has_just_pairs(verdicts, pairs) and is_best_pairing(pairs, entries, tolerance)
  }
}

// Whether an entry is in a pair that confirms either of its two entries.
spec fn gives_or_gets_credit(index: Int, verdicts: [Verdict]) -> Bool {
  match verdicts.get(index) else :absent {
    :confirmed(_) => true
    :miscopied(partner) => verdicts.get(partner) is some(:confirmed(_))
    else => false
  }
}

// Two entries that fit aren't both left unpaired. If mine is copied correctly, I go without credit
// only because one of the two earns credit in another pair, whatever theirs got wrong.
spec fn is_evidence_used(
  a: Int,
  b: Int,
  entries: [Entry],
  verdicts: [Verdict],
  tolerance: Tolerance,
) -> Bool {
  mine = entries.get(a) else return false
  theirs = entries.get(b) else return false
  if verdicts.size != entries.size { return false }
  if not could_be_one_contact(mine, theirs, tolerance) { return true }
  if mine.call == theirs.station and mine.received == theirs.sent {
    gives_or_gets_credit(a, verdicts) or gives_or_gets_credit(b, verdicts)
  } else {
    partner_in(verdicts[a]) is not none or partner_in(verdicts[b]) is not none
  }
}

spec fn wastes_no_evidence(entries: [Entry], verdicts: [Verdict], tolerance: Tolerance) -> Bool {
  every a in 0..entries.size {
    every b in 0..entries.size { is_evidence_used(a, b, entries, verdicts, tolerance) }
  }
}

// Of the lines of a log that say the same, at most one earns credit.
spec fn credits_no_line_twice(entries: [Entry], verdicts: [Verdict]) -> Bool {
  verdicts.size == entries.size and every a, entry in entries {
    every b, other in entries {
      if entry.line != other.line and says_the_same(entry, other) {
        verdicts[a] is not :confirmed(_) or verdicts[b] is not :confirmed(_)
      }
    }
  }
}

pub fn cross_check(logs: [Logbook], tolerance: Tolerance) -> Outcome {
  proved require are_from_different_stations(logs)
  claim is_permutation(result.entries, logs.flat_map(log => log.entries))
  claim are_marks_right(result.entries)
  claim credits_no_line_twice(result.entries, result.verdicts)
  claim are_all_fair(result.entries, result.verdicts, tolerance)
  claim are_partners_mutual(result.verdicts)
  claim are_duplicates_right(result.entries, result.verdicts, tolerance)
  claim every index, entry in result.entries {
    fits_sender(result.verdicts[index], any log in logs { log.station == entry.call })
  }

  claim confirms_most(result.entries, result.verdicts, tolerance)
  claim wins_ties(result.entries, result.verdicts, tolerance)
  claim wastes_no_evidence(result.entries, result.verdicts, tolerance)

  entries = sorted_entries(logs)
  proof marks_carry_over(logs, entries)
  verdicts = judge(entries, Set.of(sorted_stations(logs)), tolerance)
  Outcome { entries, verdicts }
}

// Sorting leaves no trace of the order that the logs came in.
fn sorted_entries(logs: [Logbook]) -> List<Entry> { logs.flat_map(log => log.entries).sorted() }

fn sorted_stations(logs: [Logbook]) -> List<Text> {
  claim every station in result {
    any log in logs { log.station == station }
  }

  claim every log in logs { result.has(log.station) }

  logs.map(log => log.station).sorted()
}

// If I copied a contact correctly, it's confirmed whatever the other operator wrote down as my
// exchange, and whatever similar call, so long as no third entry competes for either of ours.
pub proof fn their_mistakes_cost_me_nothing(
  logs: [Logbook],
  tolerance: Tolerance,
  a: Size,
  b: Size,
) {
  require are_from_different_stations(logs)
  claim if cross_check(logs, tolerance) returns outcome {
    if copied_correctly(a, b, outcome.entries, tolerance)
        and has_no_rival(a, b, outcome.entries, tolerance) {
      outcome.verdicts[a] == :confirmed(b)
    }
  }
}

spec fn copied_correctly(a: Int, b: Int, entries: [Entry], tolerance: Tolerance) -> Bool {
  mine = entries.get(a) else return false
  theirs = entries.get(b) else return false
  mine.station != theirs.station
    and mine.band == theirs.band
    and -tolerance <= mine.minute - theirs.minute <= tolerance
    and mine.call == theirs.station
    and mine.received == theirs.sent
    and not is_doubled(mine, entries)
    and not is_doubled(theirs, entries)
    and (theirs.call == mine.station or are_similar(theirs.call, mine.station))
}

spec fn has_no_rival(a: Int, b: Int, entries: [Entry], tolerance: Tolerance) -> Bool {
  mine = entries.get(a) else return false
  theirs = entries.get(b) else return false
  every c, third in entries {
    c == a
      or c == b
      or not (could_be_one_contact(mine, third, tolerance)
        or could_be_one_contact(theirs, third, tolerance))
  }
}

pub proof fn order_is_ignored(logs: [Logbook], shuffled: [Logbook], tolerance: Tolerance) {
  require is_permutation(logs, shuffled)
  require are_from_different_stations(logs), are_from_different_stations(shuffled)
  claim if cross_check(logs, tolerance) returns first {
    if cross_check(shuffled, tolerance) returns second { first == second }
  }

  same_entries(logs, shuffled)
  permutation_map(logs, shuffled, log => log.station)
  prove if sorted_entries(logs) returns a {
    if sorted_entries(shuffled) returns b { a == b }
  }

  prove if sorted_stations(logs) returns a {
    if sorted_stations(shuffled) returns b { a == b }
  }
}

fn judge(entries: [Entry], entrants: Set<Text>, tolerance: Tolerance) -> List<Verdict> {
  proved require entries.is_sorted()
  claim are_all_fair(entries, result, tolerance)
  claim are_partners_mutual(result)
  claim are_duplicates_right(entries, result, tolerance)
  claim every index, entry in entries { fits_sender(result[index], entrants.has(entry.call)) }
  claim confirms_most(entries, result, tolerance)
  claim wins_ties(entries, result, tolerance)
  claim wastes_no_evidence(entries, result, tolerance)

  pairs = pair_up(entries, tolerance)
  var verdicts = verdicts_from(pairs, entries, entrants, tolerance)
  mark_duplicates(edit verdicts, entries, tolerance)
  prove has_just_pairs(verdicts, pairs)
  proof best_wastes_no_evidence(pairs, entries, verdicts, tolerance)
  verdicts
}

fn verdicts_from(
  pairs: [Edge],
  entries: [Entry],
  entrants: Set<Text>,
  tolerance: Tolerance,
) -> List<Verdict> {
  proved require is_pairing(pairs, entries, tolerance)
  claim are_all_fair(entries, result, tolerance)
  claim are_partners_mutual(result)
  claim has_just_pairs(result, pairs)
  claim confirmed_count(result) == total_credits(pairs, entries)
  claim every index, verdict in result {
    verdict is not :duplicated(_) and fits_sender(verdict, entrants.has(entries[index].call))
  }

  var verdicts = entries.map(entry => unpaired_verdict(entry, entrants))
  for at, pair in pairs {
    invariant are_all_fair(entries, verdicts, tolerance)
    invariant are_partners_mutual(verdicts)
    invariant has_just_pairs(verdicts, pairs[..at])
    invariant every index, verdict in verdicts {
      verdict is not :duplicated(_) and fits_sender(verdict, entrants.has(entries[index].call))
    }

    invariant confirmed_count(verdicts) == total_credits(pairs[..at], entries)
    invariant every later in at..pairs.size {
      partner_in(verdicts[pairs[later].a]) is none and partner_in(verdicts[pairs[later].b]) is none
    }

    verdicts[pair.a] = paired_verdict(entries, pair.a, pair.b)
    verdicts[pair.b] = paired_verdict(entries, pair.b, pair.a)
  }

  verdicts
}

fn mark_duplicates(edit verdicts: List<Verdict>, entries: [Entry], tolerance: Tolerance) {
  proved require entries.is_sorted(), verdicts.size == entries.size
  proved require every verdict in verdicts { verdict is not :duplicated(_) }
  claim are_duplicates_right(entries, verdicts, tolerance)
  claim only_adds_duplicates(verdicts, old verdicts)
  claim confirmed_count(verdicts) == confirmed_count(old verdicts)

  is_paired = verdicts.map(verdict => verdict is :confirmed(_) | :miscopied(_))
  originals = find_repeats(entries, is_paired, tolerance)
  for index, original in originals {
    invariant only_adds_duplicates(verdicts, old verdicts)
    invariant confirmed_count(verdicts) == confirmed_count(old verdicts)
    invariant every i, verdict in verdicts {
      if originals.has(i) and not _rest.has(i) {
        verdict is :duplicated(found) and originals.get(i) == found
      } else {
        verdict is not :duplicated(_)
      }
    }

    verdicts[index] = :duplicated(original)
  }

  prove paired_flags(verdicts) == is_paired
}

fn unpaired_verdict(entry: Entry, entrants: Set<Text>) -> Verdict {
  if entrants.has(entry.call) { :absent } else { :uncheckable }
}

fn paired_verdict(entries: [Entry], index: Size, partner: Size) -> Verdict {
  if earns_credit(entries[index], entries[partner]) {
    :confirmed(partner)
  } else {
    :miscopied(partner)
  }
}
