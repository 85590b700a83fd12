// The terms in which `cross_check` says what an entrant can count on.
part of contest

pub spec fn entries_from(station: [u8], entries: [Entry]) -> [Entry] {
  entries.filter(entry => entry.station == station)
}

spec fn partner_in(verdict: Verdict) -> Size? {
  if verdict is :confirmed(partner)
      | :miscopied(partner)
      | :unclaimed(some(partner))
      | :outside(some(partner)) {
    partner
  } else {
    none
  }
}

// Partners name each other, so no entry is the partner of two.
spec fn are_partners_mutual(verdicts: [Verdict]) -> Bool {
  every index, verdict in verdicts {
    if partner_in(verdict) is some(partner) {
      partner < verdicts.size and partner_in(verdicts[partner]) == index
    }
  }
}

// What an entrant can count on. It calls none of the code that it judges.
spec fn is_fair(entry: Entry, verdict: Verdict, entries: [Entry], tolerance: Tolerance) -> Bool {
  if entry.is_unclaimed != (verdict is :unclaimed(_)) { return false }
  if (entry.is_outside and not entry.is_unclaimed) != (verdict is :outside(_)) { return false }
  partner = partner_in(verdict) else return true
  other = entries.get(partner) else return false
  is_copied_right = entry.call == other.station and entry.received == other.sent
  other.station != entry.station
    and other.band == entry.band
    and (other.mode == entry.mode or other.mode == no_mode or entry.mode == no_mode)
    and -tolerance <= entry.minute - other.minute <= tolerance
    and points_to(entry, other)
    and points_to(other, entry)
    and if verdict is :confirmed(_) {
      is_copied_right and not entry.is_copy
    } else {
      entry.is_unclaimed or entry.is_outside or not is_copied_right
    }
}

spec fn are_all_fair(entries: [Entry], verdicts: [Verdict], tolerance: Tolerance) -> Bool {
  verdicts.size == entries.size
    and every index, verdict in verdicts { is_fair(entries[index], verdict, entries, tolerance) }
}

spec fn paired_flags(verdicts: [Verdict]) -> [Bool] {
  verdicts.map(verdict => verdict is :confirmed(_) | :miscopied(_))
}

// An unpaired entry is duplicated just when it repeats another, and it names one that it repeats.
spec fn are_duplicates_right(entries: [Entry], verdicts: [Verdict], tolerance: Tolerance) -> Bool {
  is_paired = paired_flags(verdicts)
  every index, verdict in verdicts {
    match verdict {
      :duplicated(original) => repeats(index, original, entries, is_paired, tolerance)
      :absent | :uncheckable => repeats_nothing(index, entries, is_paired, tolerance)
      :confirmed(_) | :miscopied(_) | :unclaimed(_) | :outside(_) => true
    }
  }
}

spec fn fits_sender(verdict: Verdict, did_send_log: Bool) -> Bool {
  if did_send_log { verdict is not :uncheckable } else { verdict is not :absent }
}

spec fn confirmed_count(verdicts: [Verdict]) -> Int {
  verdicts.count(verdict => verdict is :confirmed(_))
}

// With no X-QSO and no entry outside the period, no other pairing confirms more.
spec fn confirms_most(entries: [Entry], verdicts: [Verdict], tolerance: Tolerance) -> Bool {
  (any entry in entries { entry.is_unclaimed or entry.is_outside }) or every rival: List<Edge> {
    if is_pairing(rival, entries, tolerance) {
      total_credits(rival, entries) <= confirmed_count(verdicts)
    }
  }
}

// The verdicts' partners are these pairs, and no others.
spec fn has_just_pairs(verdicts: [Verdict], pairs: [Edge]) -> Bool {
  (every pair in pairs {
    pair.a < verdicts.size
      and pair.b < verdicts.size
      and partner_in(verdicts[pair.a]) == pair.b
      and partner_in(verdicts[pair.b]) == pair.a
  })
    and every index, verdict in verdicts {
      partner_in(verdict) is none or any pair in pairs { touches(pair, index) }
    }
}

// No other pairing has more entries copied right, whether or not they earn credit.
spec fn has_most_right(entries: [Entry], verdicts: [Verdict], tolerance: Tolerance) -> Bool {
  any pairs: List<Edge> {
    is_matching(pairs) and has_just_pairs(verdicts, pairs) and every rival: List<Edge> {
      if is_pairing(rival, entries, tolerance) {
        total_right(rival, entries) <= total_right(pairs, entries)
      }
    }
  }
}

// The partners are the best pairing's, but for what the second chances add.
spec fn wins_ties(entries: [Entry], verdicts: [Verdict], tolerance: Tolerance) -> Bool {
  any pairs: List<Edge> {
    has_just_pairs(verdicts, pairs) and builds_on_best(pairs, entries, tolerance)
  }
}

// Whether an entry is in a pair in which either of the two has the call and the exchange right.
spec fn is_right_or_copied_right(index: Int, entries: [Entry], verdicts: [Verdict]) -> Bool {
  partner = partner_in(verdicts.get(index) else :absent) else return false
  mine = entries.get(index) else return false
  theirs = entries.get(partner) else return false
  (mine.call == theirs.station and mine.received == theirs.sent)
    or (theirs.call == mine.station and theirs.received == mine.sent)
}

// The only excuse that the rule for twins has: the entry gives way, and a twin really is confirmed.
spec fn yields_to_confirmed_twin(
  a: Int,
  b: Int,
  entries: [Entry],
  verdicts: [Verdict],
  tolerance: Tolerance,
) -> Bool {
  gives_way(a, b, entries, tolerance) and any c, twin in entries {
    c != a and are_twins(entries[a], twin, tolerance) and verdicts.get(c) is some(:confirmed(_))
  }
}

// Two entries that fit aren't both left unpaired. If mine is claimed, within the period and copied
// correctly, I go without credit only because one of the two is in another pair that has an entry
// right, whatever theirs got wrong. The exception to both is an entry that has a confirmed twin.
spec fn is_evidence_used(
  a: Int,
  b: Int,
  entries: [Entry],
  verdicts: [Verdict],
  tolerance: Tolerance,
) -> Bool {
  mine = entries.get(a) else return false
  theirs = entries.get(b) else return false
  if verdicts.size != entries.size { return false }
  if not could_be_one_contact(mine, theirs, tolerance) { return true }
  if yields_to_confirmed_twin(a, b, entries, verdicts, tolerance) { return true }
  if yields_to_confirmed_twin(b, a, entries, verdicts, tolerance) { return true }
  if not mine.is_unclaimed
      and not mine.is_outside
      and mine.call == theirs.station
      and mine.received == theirs.sent {
    is_right_or_copied_right(a, entries, verdicts) or is_right_or_copied_right(b, entries, verdicts)
  } else {
    partner_in(verdicts[a]) is not none or partner_in(verdicts[b]) is not none
  }
}

spec fn wastes_no_evidence(entries: [Entry], verdicts: [Verdict], tolerance: Tolerance) -> Bool {
  every a in 0..entries.size {
    every b in 0..entries.size { is_evidence_used(a, b, entries, verdicts, tolerance) }
  }
}

// Of the lines of a log that say the same, at most one earns credit.
spec fn credits_no_line_twice(entries: [Entry], verdicts: [Verdict]) -> Bool {
  verdicts.size == entries.size and every a, entry in entries {
    every b, other in entries {
      if entry.line != other.line and says_the_same(entry, other) {
        verdicts[a] is not :confirmed(_) or verdicts[b] is not :confirmed(_)
      }
    }
  }
}

// If one entry of the other log could confirm either of two of mine, both earn credit only if that
// log shows both contacts: each partner has my call, or what I sent in that entry alone.
spec fn credits_no_contact_twice(
  entries: [Entry],
  verdicts: [Verdict],
  tolerance: Tolerance,
) -> Bool {
  verdicts.size == entries.size and every a, mine in entries {
    every b, again in entries {
      if a != b
          and could_repeat(mine, again)
          and mine.received == again.received
          and -2 * tolerance <= mine.minute - again.minute <= 2 * tolerance
          and verdicts[a] is :confirmed(partner)
          and verdicts[b] is :confirmed(_) {
        entries.get(partner) is some(theirs)
          and (theirs.call == mine.station
            or (theirs.received == mine.sent and theirs.received != again.sent))
      }
    }
  }
}

// If I copied a contact correctly, it's confirmed whatever the other operator wrote down as my
// exchange, and whatever similar call, so long as no third entry competes for either of ours, and
// no twin of mine is confirmed instead.
pub proof fn their_mistakes_cost_me_nothing(
  logs: [Logbook],
  tolerance: Tolerance,
  period: Period,
  a: Size,
  b: Size,
) {
  require are_from_different_stations(logs), are_for_period(logs, period)
  claim if cross_check(logs, tolerance, period) returns outcome {
    if copied_correctly(a, b, outcome.entries, tolerance)
        and has_no_rival(a, b, outcome.entries, tolerance) {
      outcome.verdicts[a] == :confirmed(b)
        or yields_to_confirmed_twin(a, b, outcome.entries, outcome.verdicts, tolerance)
    }
  }
}

spec fn copied_correctly(a: Int, b: Int, entries: [Entry], tolerance: Tolerance) -> Bool {
  mine = entries.get(a) else return false
  theirs = entries.get(b) else return false
  mine.station != theirs.station
    and mine.band == theirs.band
    and (mine.mode == theirs.mode or mine.mode == no_mode or theirs.mode == no_mode)
    and -tolerance <= mine.minute - theirs.minute <= tolerance
    and mine.call == theirs.station
    and mine.received == theirs.sent
    and not mine.is_unclaimed
    and not mine.is_outside
    and not is_doubled(mine, entries)
    and not is_doubled(theirs, entries)
    and (theirs.call == mine.station or are_similar(theirs.call, mine.station))
}

spec fn has_no_rival(a: Int, b: Int, entries: [Entry], tolerance: Tolerance) -> Bool {
  mine = entries.get(a) else return false
  theirs = entries.get(b) else return false
  every c, third in entries {
    c == a
      or c == b
      or not (could_be_one_contact(mine, third, tolerance)
        or could_be_one_contact(theirs, third, tolerance))
  }
}

// An X-QSO never earns its own station credit, and confirms at most one entry.
pub proof fn unclaimed_only_confirms_once(
  logs: [Logbook],
  tolerance: Tolerance,
  period: Period,
  unclaimed: Size,
) {
  require are_from_different_stations(logs), are_for_period(logs, period)
  claim if cross_check(logs, tolerance, period) returns outcome {
    if outcome.entries.get(unclaimed) is some(entry) and entry.is_unclaimed {
      outcome.verdicts[unclaimed] is :unclaimed(partner)
        and every index, verdict in outcome.verdicts {
          if verdict == :confirmed(unclaimed) { partner == index }
        }
    }
  }
}

// Two entries in different modes are never paired, and neither is marked as the other's duplicate.
pub proof fn modes_stay_apart(
  logs: [Logbook],
  tolerance: Tolerance,
  period: Period,
  a: Size,
  b: Size,
) {
  require are_from_different_stations(logs), are_for_period(logs, period)
  claim if cross_check(logs, tolerance, period) returns outcome {
    if outcome.entries.get(a) is some(mine)
        and outcome.entries.get(b) is some(other)
        and mine.mode != other.mode
        and mine.mode != no_mode
        and other.mode != no_mode {
      partner_in(outcome.verdicts[a]) != b and outcome.verdicts[a] != :duplicated(b)
    }
  }
}

// An entry that's timed outside the period is never confirmed, and no entry is marked as repeating
// it. An entry inside is never struck out.
pub proof fn only_the_period_counts(
  logs: [Logbook],
  tolerance: Tolerance,
  period: Period,
  index: Size,
) {
  require are_from_different_stations(logs), are_for_period(logs, period)
  claim if cross_check(logs, tolerance, period) returns outcome {
    if outcome.entries.get(index) is some(entry) {
      if period.leaves_out(entry.minute) {
        outcome.verdicts[index] is :outside(_) | :unclaimed(_)
          and every verdict in outcome.verdicts { verdict != :duplicated(index) }
      } else {
        outcome.verdicts[index] is not :outside(_)
      }
    }
  }
}

// A period that covers every entry changes no verdict. `open` and `marked` are the logs as main
// passes them on, without the period and with it.
pub proof fn covering_period_changes_nothing(
  logs: [Logbook],
  open: [Logbook],
  marked: [Logbook],
  tolerance: Tolerance,
  period: Period,
) {
  require are_from_different_stations(logs)
  require every log in logs {
    every entry in log.entries { not period.leaves_out(entry.minute) }
  }

  require open.size == logs.size, marked.size == logs.size
  require every at, log in logs { open[at] == log.for_period(all_time) }
  require every at, log in logs { marked[at] == log.for_period(period) }
  claim if cross_check(open, tolerance, all_time) returns without {
    if cross_check(marked, tolerance, period) returns within_period {
      within_period.entries == without.entries and within_period.verdicts == without.verdicts
    }
  }

  prove marked == open
}
