// Why reordering the logs only reorders their entries, and joining them keeps their marks right.
part of contest

proof fn same_sorted_entries(logs: [Logbook], shuffled: [Logbook]) {
  require is_permutation(logs, shuffled)
  claim if sorted_entries(logs) returns a {
    if sorted_entries(shuffled) returns b { a == b }
  }

  same_entries(logs, shuffled)
  if sorted_entries(logs) returns a {
    if sorted_entries(shuffled) returns b {
      prove is_permutation(a, b)
      permutation_sorted(a, b, (x, y) => x < y)
    }
  }
}

proof fn same_sorted_stations(logs: [Logbook], shuffled: [Logbook]) {
  require is_permutation(logs, shuffled)
  claim if sorted_stations(logs) returns a {
    if sorted_stations(shuffled) returns b { a == b }
  }

  permutation_map(logs, shuffled, log => log.station)  // The stations are only reordered too.
  if sorted_stations(logs) returns a {
    if sorted_stations(shuffled) returns b {
      prove is_permutation(a, b)
      permutation_sorted(a, b, (x, y) => x < y)
    }
  }
}

proof fn same_entries(logs: [Logbook], shuffled: [Logbook]) {
  require is_permutation(logs, shuffled)
  claim is_permutation(all_entries(logs), all_entries(shuffled))

  prove every entry: Entry {
    all_entries(logs).count_of(entry) == all_entries(shuffled).count_of(entry)
  } by {
    counts_add_up(logs, entry)
    counts_add_up(shuffled, entry)  // Each side is a sum over its logs,
    permutation_sum(logs, shuffled, log => log.entries.count_of(entry))  // in any order.
  }
}

proof fn counts_add_up(logs: [Logbook], entry: Entry) {
  claim all_entries(logs).count_of(entry) == logs.sum(log => log.entries.count_of(entry))
}

spec fn all_entries(logs: [Logbook]) -> [Entry] { logs.flat_map(log => log.entries) }

// A station's entries in the whole contest are just those in its own log.
spec fn holds_log(entries: [Entry], log: Logbook) -> Bool {
  (every entry in log.entries { entries.has(entry) }) and every entry in entries {
    if entry.station == log.station { log.entries.has(entry) }
  }
}

proof fn entries_come_from_logs(logs: [Logbook]) {
  claim every entry in all_entries(logs) {
    any log in logs { log.entries.has(entry) }
  }

  claim every log in logs {
    every entry in log.entries { all_entries(logs).has(entry) }
  }
}

proof fn logs_are_held(logs: [Logbook], entries: [Entry]) {
  require are_from_different_stations(logs), is_permutation(entries, all_entries(logs))
  claim every log in logs { holds_log(entries, log) }
  claim every entry in entries {
    any log in logs { log.entries.has(entry) }
  }

  entries_come_from_logs(logs)
}

proof fn marks_carry_over(logs: [Logbook], entries: [Entry]) {
  require are_from_different_stations(logs), is_permutation(entries, all_entries(logs))
  claim are_marks_right(entries)

  logs_are_held(logs, entries)
  prove every entry in entries {
    entry.is_copy == is_doubled(entry, entries) and entry.has_serial == sends_serial(entry, entries)
  } by {
    if logs.first_where(log => log.entries.has(entry)) is some(log) {
      mark_carries_over(log, entries, entry)
    }
  }
}

proof fn mark_carries_over(log: Logbook, entries: [Entry], entry: Entry) {
  require holds_log(entries, log), log.entries.has(entry)
  claim entry.is_copy == is_doubled(entry, entries)
  claim entry.has_serial == sends_serial(entry, entries)
}

spec fn only_adds_duplicates(verdicts: [Verdict], before: [Verdict]) -> Bool {
  verdicts.size == before.size and every index, verdict in verdicts {
    verdict == before[index]
      or (verdict is :duplicated(_) and before[index] is :absent | :uncheckable)
  }
}
