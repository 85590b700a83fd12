// Finds the entries that were left unpaired because they log a contact again.
part proofs/repeats

import ./entry { Entry, Mode }
import ./evidence { Tolerance, counts, is_repeat }

// All that a repeat needs but a close time or the same exchanges. Entries in different modes never
// repeat each other, and one that counts never repeats one that doesn't.
pub spec fn could_repeat(a: Entry, b: Entry) -> Bool {
  a.station == b.station
    and a.band == b.band
    and a.mode == b.mode
    and counts(a) == counts(b)
    and a.call == b.call
}

// README.md's rule for a duplicate: the entry at `index` repeats a paired or an earlier one.
pub spec fn repeats(
  index: Int,
  original: Int,
  entries: [Entry],
  is_paired: [Bool],
  tolerance: Tolerance,
) -> Bool {
  a = entries.get(index) else return false
  b = entries.get(original) else return false
  (original < index or is_paired.get(original) == true)
    and could_repeat(a, b)
    and (-tolerance <= a.minute - b.minute <= tolerance
      or (a.sent == b.sent and a.received == b.received))
}

pub spec fn repeats_nothing(
  index: Int,
  entries: [Entry],
  is_paired: [Bool],
  tolerance: Tolerance,
) -> Bool {
  every original in 0..entries.size { not repeats(index, original, entries, is_paired, tolerance) }
}

pub spec fn are_all_repeats(
  originals: Map<Size, Size>,
  entries: [Entry],
  is_paired: [Bool],
  tolerance: Tolerance,
) -> Bool {
  every index, original in originals {
    is_paired.get(index) == false and repeats(index, original, entries, is_paired, tolerance)
  }
}

// Maps each unpaired entry that repeats a paired or an earlier one to that original. So of the
// entries for one contact, at least one keeps its own verdict.
pub fn find_repeats(entries: [Entry], is_paired: [Bool], tolerance: Tolerance) -> Map<Size, Size> {
  proved require entries.is_sorted(), is_paired.size == entries.size
  claim are_all_repeats(result, entries, is_paired, tolerance)
  claim every index in 0..entries.size {
    is_paired[index] or result.has(index) or repeats_nothing(index, entries, is_paired, tolerance)
  }

  var originals = Map<Size, Size>()
  groups = groups_by_call(entries)
  for at, group in groups {
    invariant every done in groups[..at] {
      every index in done {
        is_paired[index]
          or originals.has(index)
          or repeats_nothing(index, entries, is_paired, tolerance)
      }
    }

    add_repeats(edit originals, group, entries, is_paired, tolerance)
  }

  originals
}

fn add_repeats(
  edit originals: Map<Size, Size>,
  group: [Size],
  entries: [Entry],
  is_paired: [Bool],
  tolerance: Tolerance,
) {
  proved require entries.is_sorted(), is_paired.size == entries.size, is_group(group, entries)
  proved require are_all_repeats(originals, entries, is_paired, tolerance)
  claim are_all_repeats(originals, entries, is_paired, tolerance)
  claim every index, _ in old originals { originals.has(index) }
  claim every index in group {
    is_paired[index]
      or originals.has(index)
      or repeats_nothing(index, entries, is_paired, tolerance)
  }

  paired = group.filter(index => is_paired[index])
  prove is_paired_part(paired, group, is_paired)
  first_with_exchanges = first_by_exchanges(paired + group, entries)
  for position, index in group {
    invariant are_all_repeats(originals, entries, is_paired, tolerance)
    invariant every kept, _ in old originals { originals.has(kept) }
    invariant every done in group[..position] {
      is_paired[done] or originals.has(done) or repeats_nothing(done, entries, is_paired, tolerance)
    }

    if is_paired[index] { continue }

    // If none of these is an original, nothing further away is.
    alike = first_with_exchanges[exchanges(entries[index])]
    next_paired = paired.get(paired.partition_point(other => other < index))
    previous = group.get(position - 1)
    proof first_alike_is_found(first_with_exchanges, group, paired, position, entries, is_paired)
    proof next_paired_is_found(group, paired, index, entries, is_paired)
    prove is_previous(previous, index, entries)
    if alike != index {
      originals[index] = alike
    } else if next_paired is some(next) and is_repeat(entries[index], entries[next], tolerance) {
      originals[index] = next
    } else if previous is some(last) and is_repeat(entries[index], entries[last], tolerance) {
      originals[index] = last
    } else {
      proof nothing_further_repeats(index, next_paired, previous, entries, is_paired, tolerance)
    }
  }
}

// Maps each two exchanges to the first of these indexes that has them.
fn first_by_exchanges(indexes: [Size], entries: [Entry]) -> Map<(Str, Str), Size> {
  proved require every index in indexes { index < entries.size }
  claim every at in 0..indexes.size { has_first(result, indexes, at, entries) }

  var first = Map<(Str, Str), Size>()
  for at, index in indexes {
    invariant every key, found in first {
      found < entries.size
        and exchanges(entries[found]) == key
        and any before in 0..at { indexes[before] == found }
    }

    _ = first.get_or_insert(exchanges(entries[index]), index)
  }

  first
}

// The indexes, in order of time, for each call that a log has more than once in a band and mode.
fn groups_by_call(entries: [Entry]) -> List<List<Size>> {
  proved require entries.is_sorted()
  claim every group in result { is_group(group, entries) }
  claim every index in 0..entries.size { is_grouped(index, result, entries) }

  var groups = List<List<Size>>(), start: Size = 0
  while start < entries.size {
    end = end_of_band(entries, start)
    found = groups_between(entries, start, end)
    groups.append(found)
    start = end
  }

  groups
}

// Where the entries with this one's station and band end.
fn end_of_band(entries: [Entry], start: Size) -> Size {
  proved require entries.is_sorted(), start < entries.size
  claim start < result <= entries.size and is_boundary(result, entries)
  claim every index in start..result { have_same_band(entries[index], entries[start]) }

  key = (entries[start].station[..], entries[start].band[..])
  entries.partition_point(entry => (entry.station[..], entry.band[..]) <= key)
}

fn groups_between(entries: [Entry], start: Size, end: Size) -> List<List<Size>> {
  proved require start < end <= entries.size, is_boundary(start, entries), is_boundary(end, entries)
  proved require every index in start..end { have_same_band(entries[index], entries[start]) }
  claim every group in result { is_group(group, entries) }
  claim every index in start..end { is_grouped(index, result, entries) }

  var by_call = Map<(Str, Mode, Bool), List<Size>>()
  for index in start..end {
    invariant every key, group in by_call {
      is_rising(group) and every member in group {
        start <= member < index and group_key(entries[member]) == key
      }
    }

    invariant every done in start..index {
      by_call.get(group_key(entries[done])) is some(group) and group.has(done)
    }

    by_call.get_or_insert(group_key(entries[index]), []).push(index)
  }

  prove every _, group in by_call { is_group(group, entries) }
  all = by_call.values()
  prove every index in start..end {
    any group in all { group.has(index) }
  }

  all.filter(group => group.size > 1)
}

fn group_key(entry: Entry) -> (Str, Mode, Bool) { (entry.call, entry.mode, counts(entry)) }

fn exchanges(entry: Entry) -> (Str, Str) { (entry.sent, entry.received) }
