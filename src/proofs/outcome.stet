// Why a station's range of the sorted entries, put in order of their lines, is its log again.
part of contest

proof fn log_is_among_all(logs: [Logbook], at: Size) {
  require are_from_different_stations(logs), at < logs.size
  claim entries_from(logs[at].station, all_entries(logs)) == logs[at].entries

  station = logs[at].station
  others_are_left_out(station, logs[..at])
  others_are_left_out(station, logs[at + 1..])
  prove logs == logs[..at] + [logs[at]] + logs[at + 1..]
}

proof fn others_are_left_out(station: [u8], logs: [Logbook]) {
  require every log in logs { log.station != station }
  claim entries_from(station, all_entries(logs)).size == 0
}

proof fn range_is_the_station(station: [u8], entries: [Entry], start: Size, end: Size) {
  require start <= end <= entries.size
  require every index, entry in entries { (start <= index < end) == (entry.station == station) }
  claim entries_from(station, entries) == entries[start..end]

  filter_none(entries[..start], entry => entry.station == station)
  filter_all(entries[start..end], entry => entry.station == station)
}

proof fn sorting_restores_log(
  log: Logbook,
  entries: [Entry],
  start: Size,
  end: Size,
  unsorted: [Size],
  indexes: [Size],
) {
  require start <= end <= entries.size, is_permutation(entries[start..end], log.entries)
  require unsorted.size == end - start, every at, index in unsorted { index == start + at }
  require is_permutation(indexes, unsorted), every index in indexes { index < entries.size }
  require indexes.sorted((a, b) => entries[a].line < entries[b].line)
  claim indexes.size == log.entries.size
  claim every at, index in indexes { entries[index] == log.entries[at] }

  found = indexes.map(index => entries[index])
  prove unsorted.map(index => entries[index]) == entries[start..end]
  permutation_sorted(found, log.entries, (a, b) => a.line < b.line)
}
