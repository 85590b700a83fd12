// What two entries say about each other.
import ./calls
import ./entry { Entry, no_mode }

// The most that two logs' times for one contact may differ, in minutes.
pub type Tolerance = Size

pub fn minutes_apart(a: Entry, b: Entry) -> Size { (a.minute - b.minute).abs() }

pub fn copied_call(entry: Entry, other: Entry) -> Bool { entry.call == other.station }
pub fn copied_exchange(entry: Entry, other: Entry) -> Bool { entry.received == other.sent }

pub fn copied_both(entry: Entry, other: Entry) -> Bool {
  copied_call(entry, other) and copied_exchange(entry, other)
}

// An entry that doesn't count earns nothing, but it's still paired, for the other station's sake.
pub fn counts(entry: Entry) -> Bool { not entry.is_unclaimed and not entry.is_outside }

// Only an entry's own copying counts. What the other operator wrote down has no say.
pub fn earns_credit(entry: Entry, other: Entry) -> Bool {
  counts(entry) and copied_both(entry, other)
}

// Whether an entry names the other's station, or there's evidence that it was meant to.
pub spec fn points_to(entry: Entry, other: Entry) -> Bool {
  if entry.call == other.station { return not entry.is_copy }
  agreeing = Int(entry.received == other.sent) + Int(other.received == entry.sent)
  other.call == entry.station
    and ((agreeing == 2 and entry.has_serial and other.has_serial)
      or (agreeing >= 1 and calls.are_similar(entry.call, other.station)))
}

// README.md's rule for which entries may be paired.
pub spec fn could_be_one_contact(a: Entry, b: Entry, tolerance: Tolerance) -> Bool {
  a.station != b.station
    and a.band == b.band
    and (a.mode == b.mode or a.mode == no_mode or b.mode == no_mode)
    and -tolerance <= a.minute - b.minute <= tolerance
    and points_to(a, b)
    and points_to(b, a)
}

pub fn may_pair(a: Entry, b: Entry, tolerance: Tolerance) -> Bool {
  claim result == could_be_one_contact(a, b, tolerance)

  if a.station == b.station or a.band != b.band or minutes_apart(a, b) > tolerance { return false }
  if a.mode != b.mode and a.mode != no_mode and b.mode != no_mode { return false }

  // A copy of a line is no further evidence of a contact with the station that it names, even if
  // that log has a copy too. It may still be a contact with another, whose call was miscopied.
  match (copied_call(a, b), copied_call(b, a)) {
    (true, true) => not a.is_copy and not b.is_copy
    (true, false) => not a.is_copy and shows_miscopied_call(b, a)
    (false, true) => not b.is_copy and shows_miscopied_call(a, b)
    (false, false) => false
  }
}

pub proof fn pairing_is_mutual(a: Entry, b: Entry, tolerance: Tolerance) {
  claim may_pair(a, b, tolerance) == may_pair(b, a, tolerance)
}

// If I copied a contact correctly, the other entry can still confirm it whatever exchange it has as
// received, and whatever it has as my call, so long as that's like mine.
pub proof fn their_mistakes_keep_my_evidence(mine: Entry, theirs: Entry, tolerance: Tolerance) {
  require mine.station != theirs.station, mine.band == theirs.band
  require mine.mode == theirs.mode or mine.mode == no_mode or theirs.mode == no_mode
  require -tolerance <= mine.minute - theirs.minute <= tolerance
  require mine.call == theirs.station, mine.received == theirs.sent
  require not mine.is_copy, not theirs.is_copy, not mine.is_unclaimed, not mine.is_outside
  claim if theirs.call == mine.station or calls.are_alike(theirs.call, mine.station) {
    may_pair(mine, theirs, tolerance) and earns_credit(mine, theirs)
  }
}

// Whether an entry that names some other station was really a contact with `other`'s. Exchanges
// alone show that only if they're serials, since many stations may send the same zone or state.
fn shows_miscopied_call(entry: Entry, other: Entry) -> Bool {
  match (copied_exchange(entry, other), copied_exchange(other, entry)) {
    (true, true) if entry.has_serial and other.has_serial => true
    (false, false) => false
    else => calls.are_alike(entry.call, other.station)
  }
}

// Whether two entries look like one contact that was logged twice.
pub fn is_repeat(a: Entry, b: Entry, tolerance: Tolerance) -> Bool {
  a.station == b.station
    and a.band == b.band
    and a.mode == b.mode
    and counts(a) == counts(b)
    and a.call == b.call
    and (minutes_apart(a, b) <= tolerance or (a.sent == b.sent and a.received == b.received))
}
