// Why three suspects are enough: the entries with one call are in order of time, so if any of them
// is within the tolerance, the nearest one on that side is.
part of repeats

spec fn have_same_band(a: Entry, b: Entry) -> Bool { a.station == b.station and a.band == b.band }

// No station has entries for one band on both sides of this index.
spec fn is_boundary(at: Int, entries: [Entry]) -> Bool {
  0 <= at <= entries.size and every before in 0..at {
    every after in at..entries.size { not have_same_band(entries[before], entries[after]) }
  }
}

spec fn is_rising(indexes: [Size]) -> Bool {
  every at, index in indexes {
    every before in 0..at { indexes[before] < index }
  }
}

// All the entries that could repeat each other.
spec fn is_group(group: [Size], entries: [Entry]) -> Bool {
  is_rising(group) and every member in group {
    member < entries.size and every other in 0..entries.size {
      group.has(other) == could_repeat(entries[member], entries[other])
    }
  }
}

spec fn is_peer(other: Int, index: Int, entries: [Entry]) -> Bool {
  0 <= other < entries.size
    and 0 <= index < entries.size
    and could_repeat(entries[index], entries[other])
}

spec fn is_grouped(index: Int, groups: [List<Size>], entries: [Entry]) -> Bool {
  (any group in groups {
    any member in group { member == index }
  }) or every other in 0..entries.size { other == index or not is_peer(other, index, entries) }
}

spec fn is_alike(other: Int, index: Int, entries: [Entry]) -> Bool {
  0 <= other < entries.size
    and 0 <= index < entries.size
    and entries[other].sent == entries[index].sent
    and entries[other].received == entries[index].received
}

spec fn has_first(
  first: Map<(Str, Str), Size>,
  indexes: [Size],
  at: Int,
  entries: [Entry],
) -> Bool {
  index = indexes.get(at) else return false
  entry = entries.get(index) else return false
  found = first.get(exchanges(entry)) else return false
  is_alike(found, index, entries) and any before in 0..=at { indexes[before] == found }
}

// A paired or an earlier entry with the same exchanges if there is one, or else the entry itself.
spec fn is_first_alike(alike: Int, index: Int, entries: [Entry], is_paired: [Bool]) -> Bool {
  is_peer(alike, index, entries)
    and is_alike(alike, index, entries)
    and if alike == index {
      every other in 0..entries.size {
        if is_peer(other, index, entries) and is_alike(other, index, entries) {
          other >= index and is_paired.get(other) == false
        }
      }
    } else {
      alike < index or is_paired.get(alike) == true
    }
}

spec fn is_next_paired(next: Size?, index: Int, entries: [Entry], is_paired: [Bool]) -> Bool {
  (if next is some(found) {
    index < found and is_peer(found, index, entries) and is_paired.get(found) == true
  })
    and every other in 0..entries.size {
      if other > index and is_peer(other, index, entries) and is_paired.get(other) == true {
        next is some(found) and found <= other
      }
    }
}

spec fn is_previous(previous: Size?, index: Int, entries: [Entry]) -> Bool {
  (if previous is some(found) { found < index and is_peer(found, index, entries) })
    and every other in 0..entries.size {
      if other < index and is_peer(other, index, entries) {
        previous is some(found) and other <= found
      }
    }
}

proof fn nothing_further_repeats(
  index: Size,
  next: Size?,
  previous: Size?,
  entries: [Entry],
  is_paired: [Bool],
  tolerance: Tolerance,
) {
  require entries.is_sorted(), is_first_alike(index, index, entries, is_paired)
  require is_next_paired(next, index, entries, is_paired), is_previous(previous, index, entries)
  require if next is some(found) { not repeats(index, found, entries, is_paired, tolerance) }
  require if previous is some(found) { not repeats(index, found, entries, is_paired, tolerance) }
  claim repeats_nothing(index, entries, is_paired, tolerance)
}

spec fn is_paired_part(paired: [Size], group: [Size], is_paired: [Bool]) -> Bool {
  is_rising(paired)
    and (every index in paired { group.has(index) and is_paired.get(index) == true })
    and every index in group {
      if is_paired.get(index) == true { paired.has(index) }
    }
}

proof fn first_alike_is_found(
  first: Map<(Str, Str), Size>,
  group: [Size],
  paired: [Size],
  position: Size,
  entries: [Entry],
  is_paired: [Bool],
) {
  require is_group(group, entries), is_paired_part(paired, group, is_paired), position < group.size
  require is_paired.size == entries.size, is_paired.get(group[position]) == false
  require every at in 0..paired.size + group.size { has_first(first, paired + group, at, entries) }
  claim first.get(exchanges(entries[group[position]])) is some(alike)
    and is_first_alike(alike, group[position], entries, is_paired)

  index = group[position]
  alike = first.get(exchanges(entries[index])) else index
  prove every at, other in paired {
    if is_alike(other, index, entries) { paired.has(alike) }
  } by {
    prove has_first(first, paired + group, at, entries)
  }
}

proof fn next_paired_is_found(
  group: [Size],
  paired: [Size],
  index: Size,
  entries: [Entry],
  is_paired: [Bool],
) {
  require is_group(group, entries), is_paired_part(paired, group, is_paired)
  require group.has(index), is_paired.get(index) == false
  claim is_next_paired(
    paired.get(paired.partition_point(other => other < index)),
    index,
    entries,
    is_paired,
  )
}
