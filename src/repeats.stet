// Finds the entries that were left unpaired because they log a contact again.
import ./entry { Entry }
import ./evidence { Tolerance, is_repeat }

// Maps each unpaired entry that repeats a paired or an earlier one to that original. So of the
// entries for one contact, at least one keeps its own verdict. The entries have to be sorted.
pub fn find_repeats(entries: [Entry], is_paired: [Bool], tolerance: Tolerance) -> Map<Size, Size> {
  claim every index, _ in result { index < is_paired.size and not is_paired[index] }

  var originals = Map<Size, Size>()
  for group in groups_by_call(entries) {
    paired = group.filter(index => is_paired[index])
    var first_with_exchanges = Map<(Str, Str), Size>()
    for index in paired + group {
      _ = first_with_exchanges.get_or_insert(exchanges(entries[index]), index)
    }

    for position, index in group {
      if is_paired[index] { continue }

      // If none of these is an original, nothing further away is.
      suspects = [
        first_with_exchanges.get(exchanges(entries[index])),
        paired.get(paired.partition_point(other => other < index)),
        group.get(position - 1),
      ]
      for suspect in suspects {
        original = suspect else continue
        if original != index and is_repeat(entries[index], entries[original], tolerance) {
          originals[index] = original
          break
        }
      }
    }
  }

  originals
}

// The indexes, in order of time, for each call that a log has more than once on a band.
fn groups_by_call(entries: [Entry]) -> List<List<Size>> {
  var groups = List<List<Size>>(), start = 0
  for run in entries.chunks_by(entry => (entry.station[..], entry.band[..])) {
    var by_call = Map<Str, List<Size>>()
    for offset, entry in run { by_call.get_or_insert(entry.call, []).push(start + offset) }
    groups.append(by_call.values().filter(group => group.size > 1))
    start += run.size
  }

  groups
}

fn exchanges(entry: Entry) -> (Str, Str) { (entry.sent, entry.received) }
