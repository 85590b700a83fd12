// Cross-checks all of a contest's logs, and reaches a verdict on each entry.
part promises, proofs/contest, proofs/credit, proofs/outcome

import ./calls { are_similar }
import ./entry { Entry, no_mode }
import ./evidence { Tolerance, could_be_one_contact, counts, earns_credit, points_to }
import ./logbook { Logbook, are_for_period, are_from_different_stations, is_marked_for }
import ./marks { are_marks_right, is_doubled, says_the_same, sends_serial }
import ./matching { Edge, is_matching, touches }
import ./pairing { builds_on_best, pair_up }
import ./pairing_terms {
  is_in_right_pair, is_pairing, misses_no_right_copy, pair_credits, pair_right, total_credits,
  total_right,
}
import ./period { Period, all_time }
import ./repeats { could_repeat, find_repeats, repeats, repeats_nothing }
import ./second_chance {
  is_safe_pairing, misses_no_chance, misses_no_pair, misses_no_uncounted_chance,
}
import ./twins { are_twins, could_earn_credit, gives_way, has_confirmed_twin }

// A number is the index of the other entry that the verdict rests on.
pub type Verdict =
  | confirmed(Size)
  | miscopied(Size)
  | duplicated(Size)
  | absent
  | uncheckable
  | unclaimed(Size?)
  | outside(Size?)

// Each entry has its verdict at the same index.
pub type Outcome {
  pub readonly entries: List<Entry>,
  pub readonly verdicts: List<Verdict>,
  pub readonly has_unclaimed: Bool,
  pub readonly period: Period,
}
  claim @entries.is_sorted() and @verdicts.size == @entries.size
  claim @has_unclaimed == any verdict in @verdicts { verdict is :unclaimed(_) }
  claim @period != all_time or every verdict in @verdicts { verdict is not :outside(_) }

// Whether the outcome's entries for this log's station are just the log's own.
pub spec fn Outcome.covers(self, log: Logbook) -> Bool {
  is_permutation(entries_from(log.station, @entries), log.entries)
}

// Where each of a log's entries is, in the order of its lines.
pub fn Outcome.indexes_of(self, log: Logbook) -> List<Size> {
  proved require @covers(log)
  claim result.size == log.entries.size
  claim every at, index in result { @entries.get(index) == log.entries[at] }

  start = @entries.partition_point(entry => entry.station < log.station)
  end = @entries.partition_point(entry => entry.station <= log.station)
  prove every index, entry in @entries { (start <= index < end) == (entry.station == log.station) }
  var indexes: List<Size> = List.filled_by(end - start, offset => start + offset)
  spec unsorted = indexes
  indexes.sort_by_int(index => @entries[index].line)
  proof range_is_the_station(log.station, @entries, start, end)
  proof sorting_restores_log(log, @entries, start, end, unsorted, indexes)
  indexes
}

pub fn cross_check(logs: [Logbook], tolerance: Tolerance, period: Period = all_time) -> Outcome {
  proved require are_from_different_stations(logs), are_for_period(logs, period)
  claim result.period == period and is_marked_for(result.entries, period)
  claim is_permutation(result.entries, logs.flat_map(log => log.entries))
  claim every log in logs { result.covers(log) }
  claim are_marks_right(result.entries)
  claim credits_no_line_twice(result.entries, result.verdicts)
  claim credits_no_contact_twice(result.entries, result.verdicts, tolerance)
  claim are_all_fair(result.entries, result.verdicts, tolerance)
  claim are_partners_mutual(result.verdicts)
  claim are_duplicates_right(result.entries, result.verdicts, tolerance)
  claim every index, entry in result.entries {
    fits_sender(result.verdicts[index], any log in logs { log.station == entry.call })
  }

  claim has_most_right(result.entries, result.verdicts, tolerance)
  claim confirms_most(result.entries, result.verdicts, tolerance)
  claim wins_ties(result.entries, result.verdicts, tolerance)
  claim wastes_no_evidence(result.entries, result.verdicts, tolerance)

  entries = sorted_entries(logs)
  proof marks_carry_over(logs, entries)
  prove is_marked_for(entries, period)
  prove every at, log in logs {
    is_permutation(entries_from(log.station, entries), log.entries)
  } by {
    log_is_among_all(logs, at)
  }

  verdicts = judge(entries, Set.of(sorted_stations(logs)), tolerance)
  has_unclaimed = verdicts.any(verdict => verdict is :unclaimed(_))
  Outcome { entries, verdicts, has_unclaimed, period }
}

// Sorting leaves no trace of the order that the logs came in.
fn sorted_entries(logs: [Logbook]) -> List<Entry> { logs.flat_map(log => log.entries).sorted() }

fn sorted_stations(logs: [Logbook]) -> List<Text> {
  claim every station in result {
    any log in logs { log.station == station }
  }

  claim every log in logs { result.has(log.station) }

  logs.map(log => log.station).sorted()
}

pub proof fn order_is_ignored(
  logs: [Logbook],
  shuffled: [Logbook],
  tolerance: Tolerance,
  period: Period,
) {
  require is_permutation(logs, shuffled)
  require are_from_different_stations(logs), are_from_different_stations(shuffled)
  require are_for_period(logs, period), are_for_period(shuffled, period)
  claim if cross_check(logs, tolerance, period) returns first {
    if cross_check(shuffled, tolerance, period) returns second { first == second }
  }

  same_sorted_entries(logs, shuffled)
  same_sorted_stations(logs, shuffled)
}

fn judge(entries: [Entry], entrants: Set<Text>, tolerance: Tolerance) -> List<Verdict> {
  proved require entries.is_sorted()
  claim credits_no_contact_twice(entries, result, tolerance)
  claim are_all_fair(entries, result, tolerance)
  claim are_partners_mutual(result)
  claim are_duplicates_right(entries, result, tolerance)
  claim every index, entry in entries { fits_sender(result[index], entrants.has(entry.call)) }
  claim has_most_right(entries, result, tolerance)
  claim confirms_most(entries, result, tolerance)
  claim wins_ties(entries, result, tolerance)
  claim wastes_no_evidence(entries, result, tolerance)

  pairs = pair_up(entries, tolerance)
  var verdicts = verdicts_from(pairs, entries, entrants, tolerance)
  mark_duplicates(edit verdicts, entries, tolerance)
  proof pairs_waste_no_evidence(pairs, entries, verdicts, tolerance)
  proof most_right_confirms_most(pairs, entries, verdicts, tolerance)
  proof twins_earn_once(pairs, entries, verdicts, tolerance)
  verdicts
}

fn verdicts_from(
  pairs: [Edge],
  entries: [Entry],
  entrants: Set<Text>,
  tolerance: Tolerance,
) -> List<Verdict> {
  proved require is_safe_pairing(pairs, entries, tolerance)
  claim are_all_fair(entries, result, tolerance)
  claim are_partners_mutual(result)
  claim has_just_pairs(result, pairs)
  claim confirmed_count(result) == total_credits(pairs, entries)
  claim every index, verdict in result {
    verdict is not :duplicated(_) and fits_sender(verdict, entrants.has(entries[index].call))
  }

  var verdicts = entries.map(entry => unpaired_verdict(entry, entrants))
  for at, pair in pairs {
    invariant are_all_fair(entries, verdicts, tolerance)
    invariant are_partners_mutual(verdicts)
    invariant has_just_pairs(verdicts, pairs[..at])
    invariant every index, verdict in verdicts {
      verdict is not :duplicated(_) and fits_sender(verdict, entrants.has(entries[index].call))
    }

    invariant confirmed_count(verdicts) == total_credits(pairs[..at], entries)
    invariant every later in at..pairs.size {
      partner_in(verdicts[pairs[later].a]) is none and partner_in(verdicts[pairs[later].b]) is none
    }

    verdicts[pair.a] = paired_verdict(entries, pair.a, pair.b)
    verdicts[pair.b] = paired_verdict(entries, pair.b, pair.a)
  }

  verdicts
}

fn mark_duplicates(edit verdicts: List<Verdict>, entries: [Entry], tolerance: Tolerance) {
  proved require entries.is_sorted(), verdicts.size == entries.size
  proved require every verdict in verdicts { verdict is not :duplicated(_) }
  claim are_duplicates_right(entries, verdicts, tolerance)
  claim only_adds_duplicates(verdicts, old verdicts)
  claim confirmed_count(verdicts) == confirmed_count(old verdicts)

  is_paired = verdicts.map(verdict => verdict is :confirmed(_) | :miscopied(_))
  originals = find_repeats(entries, is_paired, tolerance)
  for index, original in originals {
    invariant only_adds_duplicates(verdicts, old verdicts)
    invariant confirmed_count(verdicts) == confirmed_count(old verdicts)
    invariant every i, verdict in verdicts {
      if originals.has(i) and not _rest.has(i) and verdict is not :unclaimed(_) | :outside(_) {
        verdict is :duplicated(found) and originals.get(i) == found
      } else {
        verdict is not :duplicated(_)
      }
    }

    if verdicts[index] is not :unclaimed(_) | :outside(_) {
      verdicts[index] = :duplicated(original)
    }
  }

  prove paired_flags(verdicts) == is_paired
}

fn unpaired_verdict(entry: Entry, entrants: Set<Text>) -> Verdict {
  if entry.is_unclaimed { return :unclaimed(none) }
  if entry.is_outside { return :outside(none) }
  if entrants.has(entry.call) { :absent } else { :uncheckable }
}

fn paired_verdict(entries: [Entry], index: Size, partner: Size) -> Verdict {
  if entries[index].is_unclaimed {
    :unclaimed(partner)
  } else if entries[index].is_outside {
    :outside(partner)
  } else if earns_credit(entries[index], entries[partner]) {
    :confirmed(partner)
  } else {
    :miscopied(partner)
  }
}
