// What the rest of a log shows about an entry: whether it's a copy, and whether it sent a serial.
import ./entry { Entry }

pub spec fn says_the_same(a: Entry, b: Entry) -> Bool {
  a.station == b.station
    and a.band == b.band
    and a.mode == b.mode
    and a.minute == b.minute
    and a.call == b.call
    and a.sent == b.sent
    and a.received == b.received
}

// Of the lines that say the same, the original is the first QSO, or failing that the first X-QSO.
pub spec fn is_doubled(entry: Entry, entries: [Entry]) -> Bool {
  any other in entries {
    says_the_same(other, entry)
      and if other.is_unclaimed == entry.is_unclaimed {
        other.line < entry.line
      } else {
        entry.is_unclaimed
      }
  }
}

pub spec fn sends_serial(entry: Entry, entries: [Entry]) -> Bool {
  every other in entries {
    if other.station == entry.station and other.sent == entry.sent { other.call == entry.call }
  }
}

// The entries may be one log's, or a whole contest's.
pub spec fn are_marks_right(entries: [Entry]) -> Bool {
  every entry in entries {
    entry.is_copy == is_doubled(entry, entries) and entry.has_serial == sends_serial(entry, entries)
  }
}

// Whether these are all one station's entries, in the order of their lines.
pub spec fn is_one_log(entries: [Entry]) -> Bool {
  every at, entry in entries {
    entry.station == entries[0].station
      and every before in 0..at { entries[before].line < entry.line }
  }
}

pub spec fn differ_only_in_marks(a: [Entry], b: [Entry]) -> Bool {
  a.size == b.size and every at, entry in a {
    entry.line == b[at].line
      and entry.is_unclaimed == b[at].is_unclaimed
      and says_the_same(entry, b[at])
  }
}

pub fn mark(edit entries: List<Entry>) {
  proved require is_one_log(entries)
  claim differ_only_in_marks(entries, old entries)
  claim are_marks_right(entries)

  mark_copies(edit entries)
  mark_serials(edit entries)
}

fn mark_copies(edit entries: List<Entry>) {
  proved require is_one_log(entries)
  claim differ_only_in_marks(entries, old entries)
  claim every entry in entries { entry.is_copy == is_doubled(entry, entries) }

  var seen = Set<Entry>()
  for at, edit entry in entries {
    invariant every done in 0..at { seen.has(content(entries[done])) }
    invariant every said in seen {
      any done in 0..at { said == content((old entries)[done]) }
    }

    invariant every done in 0..at {
      entries[done].is_copy == any before in 0..done {
        content((old entries)[before]) == content((old entries)[done])
      }
    }

    said = content(entry)
    entry.is_copy = seen.has(said)
    seen.add(said)
  }

  prove every entry in entries {
    every other in entries {
      if says_the_same(other, entry) and not other.is_unclaimed {
        seen.has(Entry { ..content(entry), is_unclaimed: false })
      }
    }
  }

  for edit entry in entries {
    if entry.is_unclaimed and seen.has(Entry { ..content(entry), is_unclaimed: false }) {
      entry.is_copy = true
    }
  }
}

fn content(entry: Entry) -> Entry {
  Entry { ..entry, line: 0, is_copy: false, has_serial: false, is_outside: false }
}

fn mark_serials(edit entries: List<Entry>) {
  proved require is_one_log(entries)
  claim differ_only_in_marks(entries, old entries)
  claim every at, entry in entries {
    entry.is_copy == (old entries)[at].is_copy and entry.has_serial == sends_serial(entry, entries)
  }

  reused = reused_exchanges(entries)
  for edit entry in entries { entry.has_serial = not reused.has(entry.sent) }
}

// The exchanges that were sent to more than one call.
fn reused_exchanges(entries: [Entry]) -> Set<Text> {
  claim every entry in entries {
    result.has(entry.sent)
      == any other in entries { other.sent == entry.sent and other.call != entry.call }
  }

  var first_calls = Map<Text, Text>(), reused = Set<Text>()
  for at, entry in entries {
    invariant every done in entries[..at] {
      first_calls.has(done.sent)
        and (reused.has(done.sent) or first_calls.get(done.sent) == done.call)
    }

    invariant every sent, call in first_calls {
      any other in entries { other.sent == sent and other.call == call }
    }

    invariant every mine in entries {
      if reused.has(mine.sent) {
        any other in entries { other.sent == mine.sent and other.call != mine.call }
      }
    }

    if first_calls.get_or_insert(entry.sent, entry.call) != entry.call { reused.add(entry.sent) }
  }

  reused
}
