// What two entries say about each other.
import ./entry { Entry }

// The most that two logs' times for one contact may differ, in minutes.
pub type Tolerance = Size

pub fn minutes_apart(a: Entry, b: Entry) -> Size { (a.minute - b.minute).abs() }

pub fn copied_call(entry: Entry, other: Entry) -> Bool { entry.call == other.station }
pub fn copied_exchange(entry: Entry, other: Entry) -> Bool { entry.received == other.sent }

// Only an entry's own copying counts. What the other operator wrote down has no say.
pub fn earns_credit(entry: Entry, other: Entry) -> Bool {
  copied_call(entry, other) and copied_exchange(entry, other)
}

// Whether two entries could be the two ends of one contact.
pub fn may_pair(a: Entry, b: Entry, tolerance: Tolerance) -> Bool {
  a.station != b.station
    and a.band == b.band
    and minutes_apart(a, b) <= tolerance
    and points_to(a, b)
    and points_to(b, a)
}

// A copy of a line is no further evidence of a contact, even if the other log has a copy too.
fn points_to(entry: Entry, other: Entry) -> Bool { copied_call(entry, other) and not entry.is_copy }

// Whether two entries look like one contact that was logged twice.
pub fn is_repeat(a: Entry, b: Entry, tolerance: Tolerance) -> Bool {
  a.station == b.station
    and a.band == b.band
    and a.call == b.call
    and (minutes_apart(a, b) <= tolerance or (a.sent == b.sent and a.received == b.received))
}
