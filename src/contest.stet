// Cross-checks all of a contest's logs, and reaches a verdict on each entry.
import ./entry { Entry }
import ./evidence { Tolerance, earns_credit }
import ./logbook { Logbook }
import ./pairing { pair_up }
import ./repeats { find_repeats }

// A number is the index of the other entry that the verdict rests on.
pub type Verdict = confirmed(Size) | miscopied(Size) | duplicated(Size) | absent | uncheckable

// The entries are sorted, and each has its verdict at the same index.
pub data Outcome { entries: List<Entry>, verdicts: List<Verdict> }

// The indexes of one station's entries, in the order of its log's lines.
pub fn Outcome.indexes_of(self, station: Str) -> List<Size> {
  start = @entries.partition_point(entry => entry.station < station)
  end = @entries.partition_point(entry => entry.station <= station)
  var indexes: List<Size> = List.filled_by(end - start, offset => start + offset)
  indexes.sort_by_int(index => @entries[index].line)
  indexes
}

// Each log has to be from a different station.
pub fn cross_check(logs: [Logbook], tolerance: Tolerance) -> Outcome {
  // Sorting leaves no trace of the order that the logs came in.
  entries = logs.flat_map(log => log.entries).sorted()
  entrants = Set.of(logs.map(log => log.station))
  verdicts = judge(entries, entrants, tolerance)
  Outcome { entries, verdicts }
}

fn judge(entries: [Entry], entrants: Set<Text>, tolerance: Tolerance) -> List<Verdict> {
  var verdicts = entries.map(entry => unpaired_verdict(entry, entrants))
  for pair in pair_up(entries, tolerance) {
    verdicts[pair.a] = paired_verdict(entries, pair.a, pair.b)
    verdicts[pair.b] = paired_verdict(entries, pair.b, pair.a)
  }

  is_paired = verdicts.map(verdict => verdict is :confirmed(_) | :miscopied(_))
  for index, original in find_repeats(entries, is_paired, tolerance) {
    verdicts[index] = :duplicated(original)
  }

  verdicts
}

fn unpaired_verdict(entry: Entry, entrants: Set<Text>) -> Verdict {
  if entrants.has(entry.call) { :absent } else { :uncheckable }
}

fn paired_verdict(entries: [Entry], index: Size, partner: Size) -> Verdict {
  if earns_credit(entries[index], entries[partner]) {
    :confirmed(partner)
  } else {
    :miscopied(partner)
  }
}
