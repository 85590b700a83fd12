// Why reordering the logs only reorders their entries.
part of contest

proof fn same_entries(logs: [Logbook], shuffled: [Logbook]) {
  require is_permutation(logs, shuffled)
  claim is_permutation(all_entries(logs), all_entries(shuffled))

  prove every entry: Entry {
    all_entries(logs).count_of(entry) == all_entries(shuffled).count_of(entry)
  } by {
    counts_add_up(logs, entry)
    counts_add_up(shuffled, entry)  // Each side is a sum over its logs,
    permutation_sum(logs, shuffled, log => log.entries.count_of(entry))  // in any order.
  }
}

proof fn counts_add_up(logs: [Logbook], entry: Entry) {
  claim all_entries(logs).count_of(entry) == logs.sum(log => log.entries.count_of(entry))
}

spec fn all_entries(logs: [Logbook]) -> [Entry] { logs.flat_map(log => log.entries) }
