// The stretch of time in which a contest's contacts count.
import ./entry { Minute }

// Both minutes belong to the period. A side that has none is open.
pub data Period { start: Minute? = none, end: Minute? = none }

pub const all_time = Period {}

pub fn Period.has(self, minute: Minute) -> Bool {
  claim result == not @leaves_out(minute)

  not @starts_after(minute) and not @ends_before(minute)
}

pub fn Period.starts_after(self, minute: Minute) -> Bool {
  @start is some(start) and minute < start
}

fn Period.ends_before(self, minute: Minute) -> Bool { @end is some(end) and end < minute }

// README.md's rule for which times are outside.
pub spec fn Period.leaves_out(self, minute: Int) -> Bool {
  (@start is some(start) and minute < start) or (@end is some(end) and minute > end)
}
